// The lost property box. Each item in it appeals to one longing.
import random { Rng }
import ./course { Sight }
import ./longings { Longing }

const spares = 3

pub type LostProperty { items: List<Longing> = [] }

pub fn LostProperty.empty() -> LostProperty { LostProperty {} }

pub fn LostProperty.count(self, longing: Longing) -> Size { @items.count(item => item == longing) }

// Whether each of these sights has a remedy of its own in the box.
pub spec fn LostProperty.answers(self, sights: [Sight]) -> Bool {
  every longing: Longing {
    @count(longing) >= sights.count(sight => sight.remedy == longing)
  }
}

// Packs the remedy for each sight, and a few oddments that may help with the extras.
pub fn LostProperty.packed_for(sights: [Sight], edit rng: Rng) -> LostProperty {
  claim result.answers(sights)

  oddments = rng.sample(Longing.all, spares)
  LostProperty { items: sights.map(sight => sight.remedy) + oddments }
}

// Returns false if there's no such item left.
pub fn LostProperty.take_out(edit self, longing: Longing) -> Bool {
  claim result == (old @count(longing) > 0)
  claim every other: Longing {
    @count(other) == (old self).count(other) - (if result and other == longing { 1 } else { 0 })
  }

  index = @items.find(longing) else return false
  _ = @items.swap_remove(index)
  true
}
