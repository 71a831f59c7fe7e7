// What Charon does when nobody tells him otherwise. He has been at this for a very long time.
import ./crowd { ticks_per_second }
import ./deck { Side }
import ./ferry { Ferry, is_as_packed, is_tossed_for, keeps_plan, sailing_speed }
import ./phase { Phase }

// He tosses on the last tick before a sight draws level with the bow.
pub const usual_lead = deck.half_length + sailing_speed

const seconds_before_extras = 3
const seconds_at_jetty = 18
const seconds_at_dawn = 25

// Habit, from when it's switched on until it's switched off. `ticks_waited` is how much of its
// countdown has gone by, so time that passes while it's off can't count.
pub type Habit { pub readonly ticks_waited: Size }

pub fn Habit.new() -> Habit {
  claim result.ticks_waited == 0

  Habit { ticks_waited: 0 }
}

// Call this before each tick. Returns true when it's time to begin another night.
pub fn Habit.act(edit self, edit ferry: Ferry) -> Bool {
  // He counts a tick at a time, and begins again for each wait.
  spec waited = old @ticks_waited
  claim @ticks_waited == if ferry.phase is :ready | :dawn and not result { waited + 1 } else { 0 }

  // He waits out the whole countdown, and changes nothing in its first three seconds.
  claim result == (old ferry.phase == :dawn and waited >= 25 * ticks_per_second)
  claim (ferry.phase != old ferry.phase)
    == (old ferry.phase == :ready and waited >= 18 * ticks_per_second)
  claim if old ferry.phase != :sailing and waited < 3 * ticks_per_second {
    identical(ferry, old ferry)
  }

  claim if old ferry.phase == :sailing {
    tosses_when_due(old ferry, ferry, deck.half_length + sailing_speed)
  }

  claim if old ferry.phase != :sailing { ferry.tossed == old ferry.tossed }

  // Left to himself he keeps to what was packed, and he never finds a planned item missing.
  claim if is_in_order(old ferry) { is_as_packed(ferry.tossed, ferry.sights) }
  claim if old ferry.phase == :sailing
      and ferry.next_sight() is some(next)
      and (old ferry).planned_for(next) is not none {
    is_tossed_for(ferry.tossed, next, next.side.opposite())
      or next.distance - ferry.distance > deck.half_length + sailing_speed
  }

  // He never changes the plan, nor costs a later sight its item.
  claim keeps_plan(old ferry, ferry)

  // He neither cancels an order to cast off, nor waves anyone on after it.
  claim if old ferry.phase == :last_call { identical(ferry, old ferry) }

  if ferry.phase == :sailing { answer_sight(edit ferry) }
  is_time_up = @seconds_left(ferry.phase) == 0
  if ferry.phase == :ready {
    if @ticks_waited >= seconds_before_extras * ticks_per_second { take_extras(edit ferry) }
    if is_time_up { ferry.cast_off() }
  }

  is_night_over = ferry.phase == :dawn and is_time_up
  is_waiting = ferry.phase is :ready | :dawn and not is_night_over
  @ticks_waited = if is_waiting { @ticks_waited + 1 } else { 0 }
  is_night_over
}

// He starts the night with only the booked load, and grows bolder with each crossing.
fn take_extras(edit ferry: Ferry) {
  wanted = ferry.booked + (ferry.crossing - 1) * 10_000
  if wanted > ferry.invited { ferry.wave_aboard(wanted - ferry.invited) }
}

// How long it is until he casts off, or begins another night.
pub fn Habit.seconds_left(self, phase: Phase) -> Int {
  patience = if phase == :dawn { seconds_at_dawn } else { seconds_at_jetty }
  max(patience - @ticks_waited / ticks_per_second, 0)
}

// Tosses what's planned for the next sight off the far side, once it's within `lead`.
pub fn answer_sight(edit ferry: Ferry, lead: Int = usual_lead) {
  claim if old ferry.phase == :sailing { tosses_when_due(old ferry, ferry, lead) }
  claim keeps_plan(old ferry, ferry)
  claim if is_in_order(old ferry) { is_as_packed(ferry.tossed, ferry.sights) }
  claim if ferry.phase == :sailing
      and ferry.next_sight() is some(next)
      and (old ferry).planned_for(next) is not none {
    is_tossed_for(ferry.tossed, next, next.side.opposite()) or next.distance - ferry.distance > lead
  }

  sight = ferry.next_sight() else return
  item = ferry.planned_for(sight) else return
  if sight.distance - ferry.distance <= lead { _ = ferry.toss_off(item, sight.side.opposite()) }
}

// Only what was packed has been tossed, nothing has gone off the next sight's own side, and its
// plan hasn't been changed.
spec fn is_in_order(ferry: Ferry) -> Bool {
  is_as_packed(ferry.tossed, ferry.sights)
    and if ferry.next_sight() is some(next) {
      not is_tossed_for(ferry.tossed, next, next.side)
        and (ferry.planned_for(next) else next.packed) == next.packed
    }
}

// Whatever was tossed before, the planned item goes off the far side if there is one, the sight
// is within `lead`, and nothing has gone off that side for it. Otherwise nothing is tossed, since a
// second counterweight would tip the ferry the other way.
spec fn tosses_when_due(before: Ferry, after: Ferry, lead: Int) -> Bool {
  if before.next_sight() is some(next)
      and before.planned_for(next) is some(planned)
      and next.distance - before.distance <= lead
      and not is_tossed_for(before.tossed, next, next.side.opposite()) {
    after.tossed.size == before.tossed.size + 1
      and after.tossed.last() is some(toss)
      and toss.longing == planned
      and toss.distance == next.distance
      and Side.of(toss.x) != next.side
  } else {
    after.tossed == before.tossed
  }
}
