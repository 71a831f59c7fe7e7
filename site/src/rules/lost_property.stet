// The lost property box. Each item in it appeals to one longing.
import random { Rng }
import ./course { Sight }
import ./longings { Longing }

pub const capacity = 12
const spares = 3

pub type LostProperty { items: List<Longing> = [] }

pub fn LostProperty.empty() -> LostProperty { LostProperty {} }

pub fn LostProperty.size(self) -> Size { @items.size }

pub fn LostProperty.count(self, longing: Longing) -> Size { count_in(@items, longing) }

// Whether each of these sights has a remedy of its own in the box.
pub spec fn LostProperty.answers(self, sights: [Sight]) -> Bool {
  every longing: Longing {
    @count(longing) >= sights.count(sight => sight.remedy == longing)
  }
}

// Packs the remedy for each sight on top of what was kept, and then a few oddments that may help
// with the extras, if there's room for them.
pub fn LostProperty.pack_for(edit self, sights: [Sight], edit rng: Rng) {
  claim @answers(sights)

  // These are drawn even if none will fit, so that what's kept has no effect on later sights.
  oddments = rng.sample(Longing.all, spares)
  remedies = sights.map(sight => sight.remedy)
  var items = @items + remedies

  // While there are too many, a kept item takes the place of a new one of its kind.
  for longing in Longing.all {
    enough = max(@count(longing), count_in(remedies, longing))
    while items.size > capacity and count_in(items, longing) > enough {
      remove_one(edit items, longing)
    }
  }

  // The booked load's remedies have to fit, so as a last resort something that was kept gives way.
  while items.size > capacity { remove_one(edit items, most_to_spare(items, remedies)) }

  @items = items + oddments[..min(spares, capacity - items.size)]
}

// Returns false if there's no such item left.
pub fn LostProperty.take_out(edit self, longing: Longing) -> Bool {
  claim result == (old @count(longing) > 0)
  claim every other: Longing {
    @count(other) == (old self).count(other) - (if result and other == longing { 1 } else { 0 })
  }

  if @count(longing) == 0 { return false }
  remove_one(edit @items, longing)
  true
}

fn count_in(items: [Longing], longing: Longing) -> Size { items.count(item => item == longing) }

fn remove_one(edit items: List<Longing>, longing: Longing) {
  _ = items.swap_remove(items.find(longing) else panic("there's one to remove"))
}

fn most_to_spare(items: [Longing], remedies: [Longing]) -> Longing {
  Longing.all.max_by(longing => count_in(items, longing) - count_in(remedies, longing))
    else panic("there are six longings")
}
