// How the plan changes. It has an entry for each sight, in their order, which is none if the sight
// isn't open or has nothing planned. `held` is how many of the kind in question the box has.
import ./longings { Longing }
import ./lost_property { LostProperty }

pub fn counts_on(plan: [Longing?], longing: Longing) -> Size { plan.count(item => item == longing) }

// Whether the box has a separate item for each that's planned.
pub spec fn is_covered(plan: [Longing?], box: LostProperty) -> Bool {
  every longing: Longing { counts_on(plan, longing) <= box.count(longing) }
}

// A plan that has only lost items needs no more of anything.
pub proof fn asks_no_more(was: [Longing?], now: [Longing?]) {
  require now.size == was.size and every turn, item in now { item is none or item == was[turn] }
  claim every longing: Longing { counts_on(now, longing) <= counts_on(was, longing) }
  claim every turn, item in was {
    if item is some(lost) and now[turn] is none { counts_on(now, lost) < counts_on(was, lost) }
  }

  if now.size > 0 { asks_no_more(was[1..], now[1..]) }
}

// Gives a sight a spare, or else swaps with the last sight that has that kind.
pub fn with_item(
  take plan: List<Longing?>,
  turn: Size,
  longing: Longing,
  held: Size,
) -> List<Longing?> {
  proved require turn < plan.size and held > 0
  claim counts_on(result, longing) <= max(counts_on(old plan, longing), held)
  claim every other: Longing {
    other == longing or counts_on(result, other) <= counts_on(old plan, other)
  }

  if counts_on(plan, longing) >= held { plan[last_with(plan, longing)] = plan[turn] }
  plan[turn] = longing
  plan
}

// If a toss has left the box short, the last sight with that kind goes without.
pub fn cut_back(take plan: List<Longing?>, longing: Longing, held: Size) -> List<Longing?> {
  claim counts_on(result, longing) <= max(counts_on(old plan, longing) - 1, held)
  claim every other: Longing { counts_on(result, other) <= counts_on(old plan, other) }
  claim result.size == (old plan).size and every turn, item in old plan {
    result[turn]
      == if counts_on(old plan, longing) > held and is_last_with(old plan, turn, longing) {
        none
      } else {
        item
      }
  }

  if counts_on(plan, longing) > held { plan[last_with(plan, longing)] = none }
  plan
}

// Whether a sight is the last that has an item of this kind.
pub spec fn is_last_with(plan: [Longing?], turn: Int, longing: Longing) -> Bool {
  0 <= turn < plan.size
    and plan[turn] == longing
    and every later in turn + 1..plan.size { plan[later] != longing }
}

fn last_with(plan: [Longing?], longing: Longing) -> Size {
  plan.find_last_where(item => item == longing) else panic("the plan counts on one")
}
