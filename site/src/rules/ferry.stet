// A night's work: the ferry boards, crosses, lands and comes back, until the queue is gone.
import random { Rng }
import ./census { Census, Wader, headcount, headcounts, splits_evenly, tally }
import ./course { Sight, balances, is_in_range, river_width }
import ./crowd { Lure, Surroundings }
import ./deck { Side, in_metres, metre }
import ./hull { booked_load, full_load }
import ./longings { Longing, population }
import ./lost_property { LostProperty, is_packed_fairly }
import ./phase { Phase, leads_to }
import ./plan { counts_on, is_covered, is_last_with }

part ferry/boarding
part ferry/crowds
part ferry/voyage
part ferry/lures
part ferry/planning
part ferry/tossing
part ferry/water

// `invited` counts the booked load and the extras, whether or not they've come aboard yet.
// `farthest` and `spilled` are for this crossing, and `soakings` for the whole night. `planned` has
// an item for each sight, which only counts while that sight is open.
pub type Ferry {
  pub readonly census: Census,
  pub readonly phase: Phase = :boarding,
  pub readonly crossing: Int = 1,
  pub readonly booked: Size = 0,
  pub readonly invited: Size = booked_load,
  pub readonly sights: List<Sight> = [],
  pub readonly box: LostProperty = LostProperty.empty(),
  pub readonly tossed: List<Toss> = [],
  pub readonly distance: Int = 0,
  pub readonly farthest: Int = 0,
  pub readonly bilge: Size = 0,
  pub readonly spilled: Size = 0,
  pub readonly soakings: Size = 0,
  pub readonly ticks: Int = 0,
  planned: List<Longing?> = [],
  rng: Rng,
}
  claim @census.aboard.size <= @invited <= full_load
  claim @sights.size <= 5
  claim 0 <= @distance <= river_width(@sights)
  claim if @phase is :returning | :dawn { @farthest >= @distance } else { @farthest == @distance }
  claim every method {
    @phase == :boarding or @farthest == max(old @farthest, @distance)
  }
  claim if @phase == :boarding { @invited == booked_load }
  claim if @phase == :landing { @distance >= river_width(@sights) }
  claim if @phase == :returning { @census.aboard.is_empty() }
  claim if @phase == :dawn { @census.delivered.size == population }
  // The ferry never carries on with a full bilge.
  claim if @phase is :sailing | :landing { @freeboard() > 0 }
  claim if @phase == :swamped { @bilge == hull.brimful }
  // No order and no tick skips a phase, so the ferry only ever sails once it has been `ready`.
  claim every method { @phase == old @phase or leads_to(old @phase, @phase) }
  // Whatever Charon does, shades are only delivered by a ferry that has reached the far bank.
  claim every method {
    old @phase == :landing or @census.delivered == old @census.delivered
  }
  // Several claims below lapse once someone spills, so that count can't be allowed to run ahead.
  claim every method {
    @spilled - old @spilled == @soakings - old @soakings or @phase == :boarding
  }
  // Each crossing starts from the near bank, with a dry bilge and nothing tossed.
  claim if @phase is :boarding | :ready | :last_call {
    @distance == 0 and @bilge == 0 and @spilled == 0 and @tossed.is_empty()
  }
  // The booked load is thirty thousand, or else everyone who has yet to cross, and the ferry never
  // sails without them.
  claim if @phase.has_plan() {
    @booked == min(booked_load, population - @census.delivered.size)
      and @booked <= @census.aboard.size + @spilled
  }
  // Every extra who has been waved on is either aboard or in the queue.
  claim if @phase.is_at_jetty() { @invited <= @census.aboard.size + @census.queuing.size }
  // The ferry sails with all of them and nobody else, and only waits while one is missing.
  claim if @phase == :sailing { @census.aboard.size + @spilled == @invited }
  claim if @phase == :last_call { @census.aboard.size < @invited }
  // Whenever the ferry could cast off, the box has an item for each sight that balances it for the
  // booked load.
  claim if @phase.is_at_jetty() {
    @booked <= @census.aboard.size and @box.answers(@sights) and every sight in @sights {
      balances(@census.aboard[..@booked], sight.longing, sight.packed)
    }
  }
  // They go on balancing under way, for as long as nobody has spilled.
  claim if @phase == :sailing and @spilled == 0 {
    every sight in @sights {
      balances(@census.aboard[..@booked], sight.longing, sight.packed)
    }
  }
  // So do the two halves of a crowd that's split by an item of its own kind.
  claim if @phase is :boarding | :ready | :last_call | :sailing and @spilled == 0 {
    splits_evenly(@census.aboard)
  }
  // No two of the ferry's sights are ever in range together.
  claim course.is_well_spaced(@sights)
  claim if @phase.has_plan() { @sights.size >= 2 }
  // Whoever tosses only what was packed still has an item for each sight that has had none.
  claim if @phase == :sailing and is_as_packed(@tossed, @sights) {
    @box.answers(untried(@sights, @tossed))
  }
  // The box is packed on top of what was kept, as the booking closes. Until the next packing, only
  // a toss takes anything out of it, and nothing is added.
  claim every method {
    if old @phase == :boarding and @phase == :ready {
      is_packed_fairly(old @box, @box, @sights)
    } else {
      identical(@box, old @box) or is_one_toss(old self, self)
    }
  }
  // The plan never counts on more of an item than the box holds.
  claim @planned.size == @sights.size
  claim if @phase.has_plan() {
    is_covered(still_open(@planned, @sights, @tossed, @distance), @box)
  }

// How many shades begin the night on the far bank. Only tests ask for any.
pub type HeadStart = Int where 0 <= it < population

// The night begins with the first booked load already aboard.
pub fn Ferry.new(seed: u32, already_across: HeadStart = 0) -> Ferry {
  claim result.phase == :ready and result.census.delivered.size == already_across
  claim result.is_planned_as_packed()
  claim is_packed_fairly(LostProperty.empty(), result.box, result.sights)

  var census = Census(seed)
  census.board(already_across, crowd.embarking)
  for index in reverse 0..already_across { census.deliver(index) }
  census.board(min(booked_load, census.queuing.size), crowd.embarking)
  crowd.settle(edit census)
  var ferry = Ferry { census, rng: random.new(seed) }
  ferry.close_booking()
  ferry
}

pub fn Ferry.step(edit self) {
  // Nobody is ever taken back from the far bank.
  claim @census.delivered[..old @census.delivered.size] == old @census.delivered

  // Nobody gets there without crossing the whole river.
  claim if @census.delivered.size > old @census.delivered.size { @distance >= river_width(@sights) }

  // The ferry waits for Charon to cast off, and once under way it makes headway on every tick.
  claim if old @phase == :ready { @phase == :ready }
  claim if old @phase == :sailing { old @distance <= @distance <= old @distance + sailing_speed }
  claim if old @phase == :sailing and @phase == :sailing { @distance > old @distance }

  // Only Charon invites extras. They come aboard until the last is on, and nobody does under way.
  claim if @phase == :ready {
    @invited == (if old @phase == :ready { old @invited } else { @booked })
  }

  claim if old @phase is :last_call | :sailing { @invited == old @invited }
  claim if old @phase.is_at_jetty() {
    @census.aboard.size == min(old @census.aboard.size + gangway_flow, @invited)
  }

  claim if @census.aboard.size > old @census.aboard.size {
    old @phase is :boarding | :ready | :last_call
  }

  // Under way, what the river does follows from where everyone stands once they've moved.
  claim if old @phase == :sailing {
    is_shipping_fair(old self, self) and is_spilling_fair(old self, self)
  }

  // A moored ferry ships no water, however it leans.
  claim if old @phase is :boarding | :ready | :last_call | :landing { @bilge == old @bilge }

  // Nobody goes in at any other time, unless the ferry is swamped, and each soaking is counted.
  spec may_spill = old @phase is :sailing | :swamped
  claim if old @phase == :boarding { @census.aboard.size >= old @census.aboard.size }
  claim if old @phase == :landing {
    @census.aboard.size + @census.delivered.size
      == old (@census.aboard.size + @census.delivered.size)
  }

  claim @soakings - old @soakings
    == (if may_spill { old @census.aboard.size - @census.aboard.size } else { 0 })

  // No tick changes the box, except the one that packs it.
  claim if old @phase != :boarding or @phase == :boarding { identical(@box, old @box) }

  // From when the box is packed until the ferry turns back, no tick changes what's afloat.
  claim if old @phase is not :boarding | :returning {
    @sights == old @sights and @tossed == old @tossed
  }

  // The plan begins as packed, and no tick changes it for a sight that's still open.
  claim if old @phase == :boarding and @phase == :ready { @is_planned_as_packed() }
  claim if old @phase is not :boarding | :returning { @planned == old @planned }

  // Those who board are those who were counted.
  claim if old @phase.is_at_jetty() {
    every longing: Longing { @crowd(longing) == (old self).crowd(longing) }
  }

  // Each wader who hasn't just fallen in is at least ten centimetres nearer to the queue.
  claim every index, wader in @census.wading {
    index >= @census.wading.size - (@soakings - old @soakings) or any was in old @census.wading {
      was.shade == wader.shade and -deck.mooring < wader.distance <= was.distance - metre / 10
    }
  }

  // And they wade the whole way: whoever was more than two metres out is still in the river.
  claim every was in old @census.wading {
    was.distance <= 2 * metre - deck.mooring
      or @census.wading.any(
        wader => wader.shade == was.shade and wader.distance >= was.distance - 2 * metre
      )
  }

  @ticks += 1
  crowd.step(edit @census, Surroundings {
    ticks: @ticks,
    lures: @lures(),
    is_landing: @phase == :landing,
  })

  // The waders put on a spurt when there's a ferry to catch.
  haste = if @phase is :returning | :boarding | :ready | :last_call { 6 } else { 1 }
  @census.wade(wader => u16((100 + Int(wader.shade % 97) * 2) * haste))

  prove if @phase.is_at_jetty() {
    every longing: Longing { @crowd(longing) == (old self).crowd(longing) }
  }

  match @phase {
    :boarding => @board_the_booked()
    :ready | :last_call => @admit()
    :sailing => @sail()
    :landing => @land()
    :swamped => @abandon_ship()
    :returning => @row_back()
    :dawn => {}
  }
}
