// The lost property box. Each item in it appeals to one longing.
import random { Rng }
import ./course { Sight }
import ./longings { Longing }

pub const capacity = 12
const spares_packed = 3

pub type LostProperty { items: List<Longing> = [] }
  // The box never holds more than twelve things.
  claim @items.size <= 12

pub fn LostProperty.empty() -> LostProperty { LostProperty {} }

pub fn LostProperty.size(self) -> Size {
  claim result == Longing.all.sum(longing => @count(longing)) and result <= 12

  @items.size
}

pub fn LostProperty.count(self, longing: Longing) -> Size { count_in(@items, longing) }

// How many bones, loaves, umbrellas, letters, daisies and fiddles it has.
pub fn LostProperty.contents(self) -> List<Size> { Longing.all.map(longing => @count(longing)) }

// Whether each of these sights has a packed item of its own in the box.
pub spec fn LostProperty.answers(self, sights: [Sight]) -> Bool {
  every longing: Longing {
    @count(longing) >= sights.count(sight => sight.packed == longing)
  }
}

// Packs an item for each sight on top of what was kept, and then a few spares that may help with
// the extras, if there's room for them.
pub fn LostProperty.pack_for(edit self, sights: [Sight], edit rng: Rng) {
  proved require sights.size <= 5
  claim is_packed_fairly(old self, self, sights)

  // However full the box was, the booked load has its items, and the last of a kind stays.
  claim @answers(sights)
  claim every longing: Longing {
    if (old self).count(longing) > 0 { @count(longing) > 0 }
  }

  // These are drawn even if none will fit, so that what's kept has no effect on later sights.
  spares = rng.sample(Longing.all, spares_packed)
  needed = sights.map(sight => sight.packed)
  var items = @items + needed
  prove every kind: Longing { count_in(needed, kind) == needs(sights, kind) }
  prove every kind: Longing { count_in(items, kind) == @count(kind) + needs(sights, kind) }
  drop_doubles(edit items, @items, needed)
  drop_unneeded(edit items, needed)
  fitting = spares[..min(spares_packed, capacity - items.size)]

  // The spares are all of different kinds.
  prove spares[0] != spares[1] and spares[0] != spares[2] and spares[1] != spares[2]
  prove every kind: Longing { count_in(fitting, kind) <= 1 }
  @items = items + fitting
}

// While there are too many, a kept item takes the place of a new one of its kind.
fn drop_doubles(edit items: List<Longing>, kept: [Longing], needed: [Longing]) {
  claim is_thinned(old items, items)
  claim every kind: Longing {
    enough = max(count_in(kept, kind), count_in(needed, kind))
    count_in(items, kind) >= min(count_in(old items, kind), enough)
      and if items.size > capacity { count_in(items, kind) <= enough }
  }

  while items.size > capacity {
    invariant is_thinned(old items, items)

    doubled = Longing.all.first_where(
      kind => count_in(items, kind) > max(count_in(kept, kind), count_in(needed, kind))
    ) else return
    remove_one(edit items, doubled)
  }
}

// The booked load's items have to fit, so as a last resort something that was kept gives way.
fn drop_unneeded(edit items: List<Longing>, needed: [Longing]) {
  proved require needed.size <= 5
  claim is_thinned(old items, items) and items.size <= capacity
  claim is_levelled(old items, items, needed)

  while items.size > capacity {
    invariant is_thinned(old items, items) and is_levelled(old items, items, needed)

    // With eight or more to spare among six kinds, some kind has two.
    proof all_are_counted(items)
    proof all_are_counted(needed)
    remove_one(edit items, most_to_spare(items, needed))
  }
}

// Returns false if there's no such item left.
pub fn LostProperty.take_out(edit self, longing: Longing) -> Bool {
  claim result == (old @count(longing) > 0)
  claim every other: Longing {
    @count(other) == (old self).count(other) - (if result and other == longing { 1 } else { 0 })
  }

  if @count(longing) == 0 { return false }
  remove_one(edit @items, longing)
  true
}

fn count_in(items: [Longing], longing: Longing) -> Size { items.count(item => item == longing) }

fn remove_one(edit items: List<Longing>, longing: Longing) {
  proved require count_in(items, longing) > 0
  claim items.size == old items.size - 1
  claim every other: Longing {
    count_in(items, other) == count_in(old items, other) - (if other == longing { 1 } else { 0 })
  }

  _ = items.swap_remove(items.find(longing) else panic("there's one to remove"))
}

fn most_to_spare(items: [Longing], needed: [Longing]) -> Longing {
  claim every other: Longing {
    count_in(items, other) - count_in(needed, other)
      <= count_in(items, result) - count_in(needed, result)
  }

  Longing.all.max_by(longing => count_in(items, longing) - count_in(needed, longing))
    else panic("there are six longings")
}

// ## What the claims say of packing

// The packing in README.md's words, and with its figures.
pub spec fn is_packed_fairly(kept: LostProperty, box: LostProperty, sights: [Sight]) -> Bool {
  has_room = kept.size() + sights.size <= 12
  box.size() == min(kept.size() + sights.size + 3, 12) and every longing: Longing {
    on_top = kept.count(longing) + needs(sights, longing)

    // The spares are of different kinds, and all go before anything else does.
    (if has_room { 0 <= box.count(longing) - on_top <= 1 } else { box.count(longing) <= on_top })
      and if box.count(longing) < kept.count(longing) { had_to_go(longing, kept, box, sights) }
  }
}

// Nothing new is in the box unless a sight would lack it, and no other kind has more to spare than
// this one had.
spec fn had_to_go(lost: Longing, kept: LostProperty, box: LostProperty, sights: [Sight]) -> Bool {
  every other: Longing {
    box.count(other) <= max(kept.count(other), needs(sights, other))
      and box.count(other) - needs(sights, other) <= box.count(lost) + 1 - needs(sights, lost)
  }
}

spec fn needs(sights: [Sight], longing: Longing) -> Int {
  sights.count(sight => sight.packed == longing)
}

// Whether nothing was added, and nothing removed that would have fitted.
spec fn is_thinned(before: [Longing], after: [Longing]) -> Bool {
  min(before.size, capacity) <= after.size <= before.size
    and (before.size > capacity or after == before)
    and every kind: Longing { count_in(after, kind) <= count_in(before, kind) }
}

// Whether each kind that has lost an item had the most to spare, and still has one.
spec fn is_levelled(before: [Longing], after: [Longing], needed: [Longing]) -> Bool {
  every lost: Longing {
    spare = count_in(after, lost) - count_in(needed, lost)
    if count_in(after, lost) < count_in(before, lost) {
      spare > 0 and every other: Longing {
        count_in(after, other) - count_in(needed, other) <= spare + 1
      }
    }
  }
}

// Each item is of just one of the six kinds.
proof fn all_are_counted(items: [Longing]) {
  claim count_in(items, :dogs)
      + count_in(items, :bread)
      + count_in(items, :rain)
      + count_in(items, :gossip)
      + count_in(items, :gardens)
      + count_in(items, :music)
    == items.size
}
