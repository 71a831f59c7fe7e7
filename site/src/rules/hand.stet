// Charon's hand holds one kind of item. It goes to what's planned as each sight comes up, so that
// only a pick can put it at odds with the helm.
import ./course { Sight }
import ./ferry { Ferry }
import ./longings { Longing }

pub data Hand { item: Longing }

// The hand moves when this changes. The first sight comes into view as the booking closes, and
// comes up again as the ferry leaves.
pub data Cue { next_sight: Sight?, is_under_way: Bool }

pub fn Cue.of(ferry: Ferry) -> Cue {
  Cue { next_sight: ferry.next_sight(), is_under_way: ferry.phase == :sailing }
}

// Call this once the ferry has changed, with the cue from before that.
pub fn Hand.follow(edit self, ferry: Ferry, since: Cue) {
  if Cue.of(ferry) != since { @reach_for_next(ferry) }
}

// Goes to the next open sight's item, if it has one.
pub fn Hand.reach_for_next(edit self, ferry: Ferry) {
  claim @agrees_with_helm(ferry)

  sight = ferry.sights.first_where(sight => ferry.is_open(sight)) else return
  @item = ferry.planned_for(sight) else return
}

// Whether it holds the item that's planned for the next sight, if the ferry is under way and that
// has one. That's when the helm says to toss it.
pub spec fn Hand.agrees_with_helm(self, ferry: Ferry) -> Bool {
  if ferry.phase == :sailing and ferry.next_sight() is some(next) {
    (ferry.planned_for(next) else @item) == @item
  }
}

// Whether no other item has come to be planned for the next sight, while it has stayed the next.
pub spec fn lets_hand_stay(before: Ferry, after: Ferry) -> Bool {
  if before.phase == :sailing and after.next_sight() == before.next_sight() {
    every item: Longing {
      if Hand { item }.agrees_with_helm(before) { Hand { item }.agrees_with_helm(after) }
    }
  }
}
