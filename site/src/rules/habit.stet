// What Charon does when nobody tells him otherwise. He has been at this for a very long time.
import ./crowd { ticks_per_second }
import ./deck { Side }
import ./ferry { Ferry, is_as_packed, is_tossed_for, sailing_speed }

// He tosses on the last tick before a sight draws level with the bow.
const usual_lead = deck.half_length + sailing_speed

const seconds_at_jetty = 18
const seconds_at_dawn = 25

// Call this before each tick.
pub fn act(edit ferry: Ferry) {
  claim if old ferry.phase == :sailing {
    tosses_when_due(old ferry, ferry, deck.half_length + sailing_speed)
  }

  claim if old ferry.phase != :sailing { ferry.tossed == old ferry.tossed }

  // So long as he has no slip to make good, he keeps to what was packed and never finds it missing.
  claim if is_in_order(old ferry) { is_as_packed(ferry.tossed, ferry.sights) }
  claim if is_in_order(old ferry)
      and old ferry.phase == :sailing
      and ferry.next_sight() is some(next) {
    is_tossed_for(ferry.tossed, next, next.side.opposite())
      or next.distance - ferry.distance > deck.half_length + sailing_speed
  }

  // He neither cancels an order to cast off, nor waves anyone on after it.
  claim if old ferry.phase == :last_call { identical(ferry, old ferry) }

  if ferry.phase == :sailing { answer_sight(edit ferry) }
  if ferry.phase != :ready { return }

  // He starts the night with only the booked load, and grows bolder with each crossing.
  wanted = ferry.booked + (ferry.crossing - 1) * 10_000
  if seconds_left(ferry) < 16 and wanted > ferry.invited {
    ferry.wave_aboard(wanted - ferry.invited)
  }

  if seconds_left(ferry) == 0 { ferry.cast_off() }
}

// How long it is until he casts off, or begins another night.
pub fn seconds_left(ferry: Ferry) -> Int {
  patience = if ferry.phase == :dawn { seconds_at_dawn } else { seconds_at_jetty }
  max(patience - ferry.ticks_idle / ticks_per_second, 0)
}

// Tosses what was packed for the next sight off the far side, once it's within `lead`.
pub fn answer_sight(edit ferry: Ferry, lead: Int = usual_lead) {
  claim if old ferry.phase == :sailing { tosses_when_due(old ferry, ferry, lead) }
  claim if is_in_order(old ferry) { is_as_packed(ferry.tossed, ferry.sights) }
  claim if is_in_order(old ferry) and ferry.phase == :sailing and ferry.next_sight() is some(next) {
    is_tossed_for(ferry.tossed, next, next.side.opposite()) or next.distance - ferry.distance > lead
  }

  sight = ferry.next_sight() else return
  if ferry.has_answered(sight) or sight.distance - ferry.distance > lead { return }
  _ = ferry.toss_off(sight.remedy, sight.side.opposite())
}

// Only what was packed has been tossed, and nothing has gone off the next sight's own side.
spec fn is_in_order(ferry: Ferry) -> Bool {
  is_as_packed(ferry.tossed, ferry.sights)
    and if ferry.next_sight() is some(next) { not is_tossed_for(ferry.tossed, next, next.side) }
}

// Whatever was tossed before, the packed item goes off the far side if there's one left, the sight
// is within `lead`, and nothing has gone off that side for it. Otherwise nothing is tossed, since a
// second counterweight would tip the ferry the other way.
spec fn tosses_when_due(before: Ferry, after: Ferry, lead: Int) -> Bool {
  if before.next_sight() is some(next)
      and before.box.count(next.remedy) > 0
      and next.distance - before.distance <= lead
      and not is_tossed_for(before.tossed, next, next.side.opposite()) {
    after.tossed.size == before.tossed.size + 1
      and after.tossed.last() is some(item)
      and item.longing == next.remedy
      and item.distance == next.distance
      and Side.of(item.x) != next.side
  } else {
    after.tossed == before.tossed
  }
}
