// What Charon does when nobody tells him otherwise. He has been at this for a very long time.
import ./course
import ./crowd { ticks_per_second }
import ./deck { Side, metre }
import ./ferry { Ferry, is_as_packed }

// He lets the rush get going before he reaches for the box.
const usual_lead = course.notice_range - 2 * metre

const seconds_at_jetty = 18
const seconds_at_dawn = 25

// Call this before each tick.
pub fn act(edit ferry: Ferry) {
  // He tosses only what was packed, and has done so by the time a sight is two metres past the bow.
  spec was_as_packed = is_as_packed(old ferry.tossed, old ferry.sights)
  claim if was_as_packed { is_as_packed(ferry.tossed, ferry.sights) }
  claim if was_as_packed and old ferry.phase == :sailing and ferry.next_sight() is some(next) {
    ferry.tossed.any(item => item.distance == next.distance)
      or next.distance - ferry.distance > deck.half_length - 2 * metre
  }

  claim if ferry.tossed.size > old ferry.tossed.size and ferry.tossed.last() is some(item) {
    ferry.next_sight() is some(next) and Side.of(item.x) != next.side
  }

  // He neither cancels an order to cast off, nor waves anyone on after it.
  claim if old ferry.phase == :last_call { identical(ferry, old ferry) }

  if ferry.phase == :sailing { answer_sight(edit ferry) }
  if ferry.phase != :ready { return }

  // He starts the night with only the booked load, and grows bolder with each crossing.
  wanted = ferry.booked + (ferry.crossing - 1) * 10_000
  if seconds_left(ferry) < 16 and wanted > ferry.invited {
    ferry.wave_aboard(wanted - ferry.invited)
  }

  if seconds_left(ferry) == 0 { ferry.cast_off() }
}

// How long it is until he casts off, or begins another night.
pub fn seconds_left(ferry: Ferry) -> Int {
  patience = if ferry.phase == :dawn { seconds_at_dawn } else { seconds_at_jetty }
  max(patience - ferry.ticks_idle / ticks_per_second, 0)
}

// Tosses what was packed for the next sight off the far side, once it's within `lead`.
pub fn answer_sight(edit ferry: Ferry, lead: Int = usual_lead) {
  // If only what was packed has been tossed so far, he never finds that the item is missing.
  spec was_as_packed = is_as_packed(old ferry.tossed, old ferry.sights)
  claim if was_as_packed { is_as_packed(ferry.tossed, ferry.sights) }
  claim if was_as_packed and ferry.phase == :sailing and ferry.next_sight() is some(next) {
    ferry.tossed.any(item => item.distance == next.distance)
      or next.distance - ferry.distance > lead
  }

  claim if ferry.tossed.size > old ferry.tossed.size and ferry.tossed.last() is some(item) {
    ferry.next_sight() is some(next) and Side.of(item.x) != next.side
  }

  sight = ferry.next_sight() else return
  if ferry.has_answered(sight) or sight.distance - ferry.distance > lead { return }
  _ = ferry.toss_off(sight.remedy, sight.side.opposite())
}
