// A night's work: the ferry boards, crosses, lands and comes back, until the queue is gone.
import random { Rng }
import ./census { Census, Wader, headcount, headcounts, splits_evenly, tally }
import ./course { Sight, balances, is_in_range, river_width }
import ./crowd { Lure, Surroundings }
import ./deck { Side, in_metres, metre }
import ./hand { lets_hand_stay }
import ./hull { booked_load, full_load }
import ./longings { Longing, population }
import ./lost_property { LostProperty, is_packed_fairly }
import ./phase { Phase, leads_to }
import ./plan { counts_on, is_covered, is_last_with }

// Each part has one subject, with its code and all that's claimed of it.
part ferry/boarding
part ferry/crowds
part ferry/voyage
part ferry/lures
part ferry/water
part ferry/waders
part ferry/packing
part ferry/tossing
part ferry/planning

// `invited` counts the booked load and the extras, whether or not they've come aboard yet.
// `farthest` and `spilled` are for this crossing, and `soakings` for the whole night. `planned` has
// an item for each sight, which only counts while that sight is open.
pub type Ferry {
  pub readonly census: Census,
  pub readonly phase: Phase = :boarding,
  pub readonly crossing: Int = 1,
  pub readonly booked: Size = 0,
  pub readonly invited: Size = booked_load,
  pub readonly sights: List<Sight> = [],
  pub readonly box: LostProperty = LostProperty.empty(),
  pub readonly tossed: List<Toss> = [],
  pub readonly distance: Int = 0,
  pub readonly farthest: Int = 0,
  pub readonly bilge: Size = 0,
  pub readonly spilled: Size = 0,
  pub readonly soakings: Size = 0,
  pub readonly ticks: Int = 0,
  planned: List<Longing?> = [],
  rng: Rng,
}
  // No order and no tick skips a phase, so the ferry only ever sails once it has been `ready`.
  claim every method { @phase == old @phase or leads_to(old @phase, @phase) }
  // These always hold. Each is spelled out in the part that's named beside it.
  claim @is_booked_fairly()                                    // boarding.stet
  claim @is_on_course()                                        // voyage.stet
  claim @has_sights_apart()                                    // lures.stet
  claim @is_afloat_or_swamped()                                // water.stet
  claim @holds_enough()                                        // packing.stet
  claim @has_plan_covered()                                    // planning.stet
  // These hold across every order and every tick.
  claim every method { keeps_course(old self, self) }          // voyage.stet
  claim every method { counts_each_spill(old self, self) }     // water.stet
  claim every method { only_packs_or_tosses(old self, self) }  // packing.stet

// How many shades begin the night on the far bank. Only tests ask for any.
pub type HeadStart = Int where 0 <= it < population

// The night begins with the first booked load already aboard.
pub fn Ferry.new(seed: u32, already_across: HeadStart = 0) -> Ferry {
  claim result.phase == :ready and result.census.delivered.size == already_across
  claim result.is_planned_as_packed()
  claim is_packed_fairly(LostProperty.empty(), result.box, result.sights)

  var census = Census(seed)
  census.board(already_across, crowd.embarking)
  for index in reverse 0..already_across { census.deliver(index) }
  census.board(min(booked_load, census.queuing.size), crowd.embarking)
  crowd.settle(edit census)
  var ferry = Ferry { census, rng: random.new(seed) }
  ferry.close_booking()
  ferry
}

// One tick. Everyone moves, and then the ferry does the work of its phase.
pub fn Ferry.step(edit self) {
  claim tick_boards_fairly(old self, self)                            // boarding.stet
  claim if old @phase.is_at_jetty() { keeps_crowds(old self, self) }  // crowds.stet
  claim tick_travels_fairly(old self, self)                           // voyage.stet
  claim tick_ships_water_fairly(old self, self)                       // water.stet
  claim tick_brings_waders_in(old self, self)                         // waders.stet
  claim tick_leaves_box_alone(old self, self)                         // packing.stet
  claim tick_leaves_plan_alone(old self, self)                        // planning.stet

  @ticks += 1
  crowd.step(edit @census, Surroundings {
    ticks: @ticks,
    lures: @lures(),
    is_landing: @phase == :landing,
  })

  wade(edit @census, @phase)

  // The waders join the back of the queue, so the same extras are at its head.
  prove @census.queuing[..@yet_to_board()] == (old @census.queuing)[..@yet_to_board()]
  prove if @phase.is_at_jetty() { keeps_crowds(old self, self) }

  match @phase {
    :boarding => @board_the_booked()
    :ready | :last_call => @admit()
    :sailing => @sail()
    :landing => @land()
    :swamped => @abandon_ship()
    :returning => @row_back()
    :dawn => {}
  }
}
