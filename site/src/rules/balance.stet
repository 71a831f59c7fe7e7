// Why the course's tolerance, and a safe forecast, are enough for the hull. These proofs are about
// crowds that have reached their rails. That the passengers walk there, and keep the ferry dry on
// the way, is only tested.
import ./census { Passenger, headcount, headcounts, splits_evenly }
import ./course { balances }
import ./deck { Across, metre }
import ./forecast
import ./hull
import ./longings { Longing, longing_of }

// How far to one side of their places the passengers may be, on average.
const leeway = 9 * metre / 10

// The sight's crowd stands at `reach`, the item's stands opposite, and the rest are on the keel. A
// crowd that has both to look at is dealt out by rank.
spec fn place_of(passenger: Passenger, sight: Longing, item: Longing, reach: Int) -> Int {
  longing = longing_of(passenger.shade)
  if longing == item and (item != sight or passenger.rank % 2 == 1) { return -reach }
  if longing == sight { reach } else { 0 }
}

// A booked load that stands so has both rails clear, even if `reach` is the full width of the deck.
pub proof fn balanced_load_stays_dry(
  booked: [Passenger],
  sight: Longing,
  item: Longing,
  reach: Across,
) {
  require booked.size <= hull.booked_load and splits_evenly(booked)
  require balances(booked, sight, item)
  require booked
      .sum(passenger => passenger.stance.x - place_of(passenger, sight, item, reach))
      .abs()
    <= leeway * booked.size
  claim hull.lean(booked).abs() < hull.freeboard(booked.size, 0)

  sum_of_places(booked, sight, item, reach)
}

// The same goes for any load with a dry bilge that reads safe, though it has half the leeway.
pub proof fn safe_load_stays_dry(
  aboard: [Passenger],
  sight: Longing,
  item: Longing,
  reach: Across,
) {
  require aboard.size <= hull.full_load and splits_evenly(aboard)
  require forecast.rail_left(headcounts(aboard), 0, sight, item) is :rail(_, :safe)
  require aboard
      .sum(passenger => passenger.stance.x - place_of(passenger, sight, item, reach))
      .abs()
    <= leeway / 2 * aboard.size
  claim hull.lean(aboard).abs() < hull.freeboard(aboard.size, 0)

  sum_of_places(aboard, sight, item, reach)
  census.all_are_counted(aboard, [])
  prove headcounts(aboard).sum() == aboard.size
  spec widest = 4 * (hull.freeboard(aboard.size, 0) - 250) + 3
  prove (headcount(aboard, sight) - headcount(aboard, item)).abs() <= widest
  prove aboard.sum(passenger => place_of(passenger, sight, item, reach)).abs()
    <= widest * deck.half_beam
}

proof fn sum_of_places(booked: [Passenger], sight: Longing, item: Longing, reach: Across) {
  spec odd =
    booked.count(passenger => longing_of(passenger.shade) == sight and passenger.rank % 2 == 1)
  spec surplus =
    headcount(booked, sight) - (if item == sight { 2 * odd } else { headcount(booked, item) })
  claim booked.sum(passenger => place_of(passenger, sight, item, reach)) == surplus * reach
}
