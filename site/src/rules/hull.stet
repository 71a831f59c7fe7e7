// How the ferry leans, and when the river comes in.
import ./census { Passenger }

// The ferry is booked for thirty thousand, and has room for thirty thousand more.
pub const booked_load = 30_000
pub const full_load = 2 * booked_load

// Ten shades who each step ten metres to one side lower that rail by a millimetre.
pub const stiffness = 100_000

const empty_freeboard = 1000
const shades_per_millimetre = 72
const buckets_per_millimetre = 100
const buckets_bailed = 6

// This much water keeps even an empty ferry under.
pub const brimful = empty_freeboard * buckets_per_millimetre

// How many millimetres the right rail is lower than it would be on a level deck. The lean is never
// stored, so it can't disagree with where the passengers stand.
pub fn lean(aboard: [Passenger]) -> Int {
  aboard.sum(passenger => Int(passenger.stance.x)) / stiffness
}

// How many buckets the bilge has room for under a load.
pub spec fn bilge_capacity(load: Size) -> Int {
  (empty_freeboard - load / shades_per_millimetre) * buckets_per_millimetre
}

// How high the rails of a level deck are above the river. At zero, the ferry is swamped.
pub fn freeboard(load: Size, bilge: Size) -> Int {
  claim (result <= 0) == (bilge >= bilge_capacity(load))

  // No load that Charon may take swamps the ferry by its weight alone.
  claim if load <= full_load and bilge == 0 { result > 0 }

  empty_freeboard - load / shades_per_millimetre - bilge / buckets_per_millimetre
}

// The buckets of water in the ferry a tick later. `dip` is how far the low rail is under water.
pub fn next_bilge(bilge: Size, dip: Size) -> Size {
  claim (result > bilge) == (dip > 0)

  if dip > 0 { bilge + dip.ceil_div(4) } else { max(bilge - buckets_bailed, 0) }
}

// The ferry never leans toward a side that nobody is standing on.
pub proof fn leans_toward_someone(aboard: [Passenger]) {
  claim if aboard.all(passenger => passenger.stance.x <= 0) { lean(aboard) <= 0 }
  claim if aboard.all(passenger => passenger.stance.x >= 0) { lean(aboard) >= 0 }
}

// A passenger who walks to the right never tips the ferry to the left, and the other way round.
pub proof fn lean_follows_a_step(aboard: List<Passenger>, index: Size, moved: Passenger) {
  require index < aboard.size

  spec after = aboard[..index] + [moved] + aboard[index + 1..]
  claim if moved.stance.x >= aboard[index].stance.x { lean(after) >= lean(aboard) }
  claim if moved.stance.x <= aboard[index].stance.x { lean(after) <= lean(aboard) }
}
