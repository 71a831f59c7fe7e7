import ./deck { Stance }
import ./longings { party_size }

// The counts are in the order dogs, bread, rain, gossip, gardens, music.
fn booking(counts: [Size]) -> List<Passenger> {
  var booked = List<Passenger>()
  for party, count in counts {
    booked.grow_by(count, Passenger {
      shade: u32(party * party_size),
      rank: 0,
      stance: Stance { x: 0, y: 0 },
    })
  }

  booked
}

test "a sight is answered by another crowd of about its size" {
  var rng = random.new(each(0..6))
  expect item_to_pack(:dogs, booking([5000, 6000, 6001, 3999, 0, 9000]), edit rng) == :bread
}

test "a crowd that has no match is split in two" {
  var rng = random.new(1)
  expect item_to_pack(:music, booking([5000, 6000, 6001, 3999, 0, 9000]), edit rng) == :music
}

test "a full booking passes five different sights, and leaves them all behind before it lands" {
  var rng = random.new(each(0..6))
  sights = chart(booking([5000; 6]), edit rng)
  expect Set.of(sights.map(sight => sight.longing)).size == 5
  expect sights.all(sight => notice_range < sight.distance < river_width(sights) - notice_range)
  expect chart(booking([12]), edit rng).size == 2
}
