// How the plan changes. It has an entry for each sight, in their order, which is none if the sight
// isn't open or has nothing planned. `held` is how many of the kind in question the box has.
import ./longings { Longing }

pub fn counts_on(plan: [Longing?], longing: Longing) -> Size { plan.count(item => item == longing) }

// Gives a sight a spare, or else swaps with the last sight that has that kind.
pub fn with_item(
  take plan: List<Longing?>,
  turn: Size,
  longing: Longing,
  held: Size,
) -> List<Longing?> {
  proved require turn < plan.size and held > 0

  if counts_on(plan, longing) >= held { plan[last_with(plan, longing)] = plan[turn] }
  plan[turn] = longing
  plan
}

// If a toss has left the box short, the last sight with that kind goes without.
pub fn cut_back(take plan: List<Longing?>, longing: Longing, held: Size) -> List<Longing?> {
  if counts_on(plan, longing) > held { plan[last_with(plan, longing)] = none }
  plan
}

fn last_with(plan: [Longing?], longing: Longing) -> Size {
  plan.find_last_where(item => item == longing) else panic("the plan counts on one")
}
