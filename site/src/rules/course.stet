// What drifts past on a crossing, and what will balance each sight for the booked load.
import random { Rng }
import ./census { Passenger, headcount }
import ./deck { Side, metre }
import ./longings { Longing }

// Passengers rush toward a thing from when it's this far ahead until it's this far astern.
pub const notice_range = 44 * metre

const first_sight = 80 * metre
const sight_spacing = 114 * metre

// Two crowds at opposite rails keep the booked load dry if they differ by no more than this.
pub const tolerance = 1000

// `packed` is the item that goes in the box to answer this sight.
pub data Sight { longing: Longing, side: Side, distance: Int, packed: Longing }

pub fn Sight.x(self) -> Int { @side.sign * 43 * metre }

// Whether an item on the far side balances a sight. Either it draws another crowd of about the
// same size, or it's for the same crowd, and splits that in two.
pub spec fn balances(booked: [Passenger], sight: Longing, item: Longing) -> Bool {
  item == sight or -tolerance <= headcount(booked, item) - headcount(booked, sight) <= tolerance
}

fn item_to_pack(sight: Longing, booked: [Passenger], edit rng: Rng) -> Longing {
  claim balances(booked, sight, result)

  crowd = headcount(booked, sight)
  first = rng.below(Longing.all.size)
  for offset in 0..Longing.all.size {
    item = Longing.all[(first + offset) % Longing.all.size]
    if item != sight and (headcount(booked, item) - crowd).abs() <= tolerance { return item }
  }

  sight
}

// Whether the sights come into range one at a time, in order, and only between the two banks.
pub spec fn is_well_spaced(sights: [Sight]) -> Bool {
  every later, sight in sights {
    notice_range < sight.distance < river_width(sights) - notice_range
      and every earlier in 0..later { sight.distance - sights[earlier].distance > 2 * notice_range }
  }
}

// A full booking passes five sights. The last stragglers of the night are let off with two.
pub fn chart(booked: [Passenger], edit rng: Rng) -> List<Sight> {
  claim 2 <= result.size <= 5
  claim every sight in result { balances(booked, sight.longing, sight.packed) }

  // No two sights are ever in range together, so each packed item has a crowd that's free to come.
  claim is_well_spaced(result)

  var order: List<Longing> = Longing.all
  rng.shuffle(edit order)
  var sights = List<Sight>()
  for i in 0..min(2 + booked.size / 10_000, 5) {
    sights.push(Sight {
      longing: order[i],
      side: if rng.chance(0.5) { :left } else { :right },
      distance: first_sight + i * sight_spacing,
      packed: item_to_pack(order[i], booked, edit rng),
    })
  }

  sights
}

// The Styx is as wide as it needs to be.
pub fn river_width(sights: [Sight]) -> Int { first_sight + sights.size * sight_spacing }

pub fn is_in_range(thing: Int, ferry: Int) -> Bool { (thing - ferry).abs() <= notice_range }
