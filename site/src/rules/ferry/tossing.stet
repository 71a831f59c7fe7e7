// What leaves the box for the river, and which sights that answers.
part of ferry

// A toss always clears the rail, and never goes out of sight.
const nearest_throw = 38 * metre
const farthest_throw = 52 * metre

// A piece of lost property that has been tossed in the river. Wherever it splashes, the current
// brings it level with the next sight, so that the two drift out of view together.
pub data Toss { longing: Longing, x: Int, splash: Int, distance: Int, tossed_at: Int }

// Any item off the far side answers a sight, whether or not it was packed for it.
pub fn Ferry.has_answered(self, sight: Sight) -> Bool {
  claim result == is_tossed_for(@tossed, sight, sight.side.opposite())

  @tossed.any(toss => toss.distance == sight.distance and Side.of(toss.x) != sight.side)
}

// Whether anything has gone off the sight's own side.
pub fn Ferry.has_slipped(self, sight: Sight) -> Bool {
  claim result == is_tossed_for(@tossed, sight, sight.side)

  @tossed.any(toss => toss.distance == sight.distance and Side.of(toss.x) == sight.side)
}

// Whether anything has gone off one side for a sight.
pub spec fn is_tossed_for(tossed: [Toss], sight: Sight, side: Side) -> Bool {
  tossed.any(toss => toss.distance == sight.distance and Side.of(toss.x) == side)
}

// Throws an item as near to a place in the river as Charon can. Returns false if he has none of
// that kind, or isn't under way.
pub fn Ferry.toss(edit self, longing: Longing, x: Int, ahead: Int) -> Bool {
  claim result == (old @phase == :sailing and old @box.count(longing) > 0)
  claim @box.count(longing) == old @box.count(longing) - (if result { 1 } else { 0 })
  claim identical(self, Ferry { ..old self, box: @box, tossed: @tossed, planned: @planned })
  claim every other: Longing {
    other == longing or @box.count(other) == (old @box).count(other)
  }

  // What leaves the box lands on the side that it was thrown to, level with the next sight.
  claim @tossed.size == old @tossed.size + (if result { 1 } else { 0 })
  claim (old @tossed).is_prefix_of(@tossed)
  claim if result and @tossed.last() is some(toss) {
    toss.longing == longing
      and Side.of(toss.x) == Side.of(x)
      and toss.x.abs() > deck.half_beam
      and if @next_sight() is some(sight) { toss.distance == sight.distance }
  }

  claim if result { is_cut_back_fairly(old self, self, longing) } else { identical(self, old self) }
  claim lets_hand_stay(old self, self)

  // Answering a sight with its planned item never costs another sight its own.
  claim every turn, sight in @sights {
    if (old @plan())[turn] == longing and not @is_open(sight) { keeps_plan(old self, self) }
  }

  if @phase != :sailing or @box.count(longing) == 0 { return false }
  splash = @distance + ahead.clamp(-farthest_throw, farthest_throw)
  thrown = Toss {
    longing,
    x: Side.of(x).sign * x.abs().clamp(nearest_throw, farthest_throw),
    splash,
    distance: @next_sight()?.distance else splash,
    tossed_at: @ticks,
  }

  proof answers_one_sight(@sights, @tossed, thrown)
  spec was = @plan()
  @tossed.push(thrown)
  proof plan.asks_no_more(was, still_open(@planned, @sights, @tossed, @distance))
  @planned = plan.cut_back(@plan(), longing, @box.count(longing) - 1)
  proof plan.asks_no_more(@planned, still_open(@planned, @sights, @tossed, @distance))
  @box.take_out(longing)
}

pub fn Ferry.toss_off(edit self, longing: Longing, side: Side) -> Bool {
  claim result == (old @phase == :sailing and old @box.count(longing) > 0)
  claim if result {
    @tossed.last() is some(toss) and toss.longing == longing and Side.of(toss.x) == side
  }

  claim if old @next_sight() is some(next)
      and (old self).planned_for(next) == longing
      and side != next.side {
    keeps_plan(old self, self)
  }

  @toss(longing, side.sign * 41 * metre, (@next_sight()?.distance else @distance) - @distance)
}
