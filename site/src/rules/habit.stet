// What Charon does when nobody tells him otherwise. He has been at this for a very long time.
import ./course
import ./deck { metre }
import ./ferry { Ferry }

// He lets the rush get going before he reaches for the box.
const usual_lead = course.notice_range - 2 * metre

// Tosses what was packed for the next sight off the far side, once it's within `lead`.
pub fn answer_sight(edit ferry: Ferry, lead: Int = usual_lead) {
  sight = ferry.next_sight() else return
  if ferry.has_answered(sight) or sight.distance - ferry.distance > lead { return }
  _ = ferry.toss_off(sight.remedy, sight.side.opposite())
}
