// The item that's planned for each open sight.
part of ferry

// The plan never counts on more of an item than the box holds.
spec fn Ferry.has_plan_covered(self) -> Bool {
  @planned.size == @sights.size
    and if @phase.has_plan() {
      is_covered(still_open(@planned, @sights, @tossed, @distance), @box)
    }
}

// The plan begins as packed, and no tick changes it for a sight that's still open.
spec fn tick_leaves_plan_alone(before: Ferry, after: Ferry) -> Bool {
  (if before.phase == :boarding and after.phase == :ready { after.is_planned_as_packed() })
    and if before.phase is not :boarding | :returning { after.planned == before.planned }
}

// A sight is open until it's answered or gone, or the crossing ends.
pub fn Ferry.is_open(self, sight: Sight) -> Bool {
  claim if @phase.is_at_jetty() and @sights.has(sight) { result }
  claim if not @phase.has_plan() { not result }
  claim if @phase == :sailing { result != is_closed(sight, @tossed, @distance) }

  @phase.has_plan()
    and sight.distance + course.notice_range >= @distance
    and not @has_answered(sight)
}

spec fn is_closed(sight: Sight, tossed: [Toss], distance: Int) -> Bool {
  is_tossed_for(tossed, sight, sight.side.opposite())
    or sight.distance < distance - course.notice_range
}

// The item that's planned for each sight. One that isn't open has none.
pub fn Ferry.plan(self) -> List<Longing?> {
  claim result.size == @sights.size
  claim every turn, sight in @sights {
    result[turn] == if @is_open(sight) { @planned[turn] } else { none }
  }

  claim if @phase.has_plan() { result == still_open(@planned, @sights, @tossed, @distance) }

  claim is_covered(result, @box)

  List.filled_by(@sights.size, turn => if @is_open(@sights[turn]) { @planned[turn] } else { none })
}

// What's planned for the sights that are neither gone nor answered.
spec fn still_open(
  planned: [Longing?],
  sights: [Sight],
  tossed: [Toss],
  distance: Int,
) -> [Longing?] {
  require planned.size == sights.size
  claim result.size == sights.size
  claim every turn, sight in sights {
    result[turn] == if is_closed(sight, tossed, distance) { none } else { planned[turn] }
  }

  range_list(0, sights.size)
    .map(turn => if is_closed(sights[turn], tossed, distance) { none } else { planned[turn] })
}

pub fn Ferry.planned_for(self, sight: Sight) -> Longing? {
  claim every turn, listed in @sights {
    if listed == sight { result == @plan()[turn] }
  }

  @plan()[try @sights.find(sight)]
}

pub spec fn Ferry.is_planned_as_packed(self) -> Bool {
  every turn, sight in @sights { @plan()[turn] == sight.packed }
}

// Plans an item for a sight, counting from 0. Returns false if that changes nothing.
pub fn Ferry.change_plan(edit self, turn: Size, longing: Longing) -> Bool {
  spec was = old @plan()
  claim result
    == (turn < @sights.size
      and (old self).is_open(@sights[turn])
      and @box.count(longing) > 0
      and was[turn] != longing)
  claim identical(self, if result { Ferry { ..old self, planned: @planned } } else { old self })
  claim result == (@plan() != was)

  // The sight gets the item. Without a spare, the last sight that had one gets the old item.
  spec has_spare = counts_on(was, longing) < (old @box).count(longing)
  claim if result {
    every other, item in @plan() {
      item
        == if other == turn {
          some(longing)
        } else if not has_spare and is_last_with(was, other, longing) {
          was[turn]
        } else {
          was[other]
        }
    }
  }

  sight = @sights.get(turn) else return false
  held = @box.count(longing)
  if not @is_open(sight) or held == 0 or @planned[turn] == longing { return false }
  @planned = plan.with_item(@plan(), turn, longing, held)
  proof plan.asks_no_more(@planned, still_open(@planned, @sights, @tossed, @distance))
  true
}

// Whether each sight that's still open has the item that it had.
pub spec fn keeps_plan(before: Ferry, after: Ferry) -> Bool {
  after.sights == before.sights and every turn, sight in after.sights {
    if after.is_open(sight) { after.planned[turn] == before.planned[turn] }
  }
}

// After a toss, a sight that's still open loses its item just if the box is short of that kind, and
// it's the last to count on one.
spec fn is_cut_back_fairly(before: Ferry, after: Ferry, longing: Longing) -> Bool {
  kept = still_open(before.planned, after.sights, after.tossed, after.distance)
  is_short = counts_on(kept, longing) > after.box.count(longing)
  every turn, item in after.plan() {
    item == if is_short and is_last_with(kept, turn, longing) { none } else { kept[turn] }
  }
}
