test "the box has an item for each sight and three spares, and each can be taken out once" {
  var rng = random.new(1)
  dog = Sight { longing: :dogs, side: :left, distance: 0, packed: :bread }
  var box = LostProperty.empty()
  box.pack_for([dog, dog], edit rng)
  expect box.count(:bread) >= 2

  var taken = 0
  for longing in Longing.all {
    while box.take_out(longing) { taken += 1 }
  }

  expect taken == 5
}

// Counts are in the order bones, loaves, umbrellas, letters, daisies, fiddles.
fn packed_on(kept: [Size], needed: [Longing], edit rng: Rng) -> List<Size> {
  var box = LostProperty {
    items: Longing.all.flat_map(longing => List.filled(kept[Int(longing)], longing)),
  }

  sights = needed.map(packed => Sight { longing: :dogs, side: :left, distance: 0, packed })
  box.pack_for(sights, edit rng)
  box.contents()
}

// These are the second crossing's, on the night that the page opens with.
const needs: List<Longing> = [:gardens, :bread, :gardens, :music, :bread]

test "the spares are the first to be left on the jetty" {
  (bones, fitting) = each((0, 3), (4, 3), (5, 2), (6, 1), (7, 0))
  var rng = random.new(1)
  box = packed_on([bones, 0, 0, 0, 0, 0], needs, edit rng)
  without_spares = [bones, 2, 0, 0, 2, 1]
  expect box.sum() == bones + 5 + fitting
  for kind, count in box { expect count - without_spares[kind] is 0 | 1 }
}

test "next, a kept item takes the place of a new one, and all that was kept stays" {
  var rng = random.new(1)
  expect packed_on([3, 0, 2, 2, 0, 1], needs, edit rng) == [3, 2, 2, 2, 2, 1]
  expect packed_on([2, 3, 1, 1, 2, 3], needs, edit rng) == [2, 3, 1, 1, 2, 3]
}

test "last, the kind with the most to spare gives way to the booked load's items" {
  var rng = random.new(1)
  expect packed_on([12, 0, 0, 0, 0, 0], needs, edit rng) == [7, 2, 0, 0, 2, 1]
  expect packed_on([1, 0, 1, 9, 0, 1], needs, edit rng) == [1, 2, 1, 5, 2, 1]
  expect packed_on([4, 4, 4, 0, 0, 0], needs, edit rng) == [2, 4, 3, 0, 2, 1]
}

test "whatever was kept, the sights' items fit, no kind is lost, and the night's luck is the same" {
  var rng = random.new(each(0..10))
  for _ in 0..200 {
    var kept = List.filled(6, Size(0))
    variety = 1 + rng.below(6)
    for _ in 0..rng.below(13) { kept[rng.below(variety)] += 1 }
    needed = List.filled_by(2 + rng.below(4), _ => Longing.all[rng.below(6)])

    var unaffected = copy rng
    box = packed_on(kept, needed, edit rng)
    alone = packed_on([0; 6], needed, edit unaffected)
    expect rng.below(1_000_000) == unaffected.below(1_000_000)
    expect box.sum() == min(kept.sum() + alone.sum(), 12)

    least = List.filled_by(6, kind => needed.count(item => Int(item) == kind))
    has_room_for_kept = List.filled_by(6, kind => max(kept[kind], least[kind])).sum() <= 12
    for kind, count in box {
      expect least[kind] <= count <= kept[kind] + alone[kind]
      expect count >= if has_room_for_kept { kept[kind] } else { min(kept[kind], 1) }
    }
  }
}
