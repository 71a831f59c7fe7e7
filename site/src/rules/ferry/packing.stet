// The box holds enough for the booked load, and changes only by a packing or a toss.
part of ferry

fn Ferry.close_booking(edit self) {
  proved require @phase == :boarding
  proved require @census.aboard.size == min(booked_load, population - @census.delivered.size)

  @booked = @census.aboard.size
  @invited = @booked
  @sights = course.chart(@census.aboard, edit @rng)
  @box.pack_for(@sights, edit @rng)
  @planned = @sights.map(sight => some(sight.packed))
  @phase = :ready
}

spec fn Ferry.holds_enough(self) -> Bool {
  // Whenever the ferry could cast off, the box has an item for each sight that balances it for the
  // booked load.
  (if @phase.is_at_jetty() { @box.answers(@sights) and @is_balanced() })
    // They go on balancing under way, for as long as nobody has spilled.
    and if @phase == :sailing and @spilled == 0 { @is_balanced() }
    // So do the two halves of a crowd that's split by an item of its own kind.
    and if (@phase == :boarding or @phase.has_plan()) and @spilled == 0 {
      splits_evenly(@census.aboard)
    }
    // Whoever tosses only what was packed still has an item for each sight that has had none.
    and if @phase == :sailing and is_as_packed(@tossed, @sights) {
      @box.answers(untried(@sights, @tossed))
    }
}

spec fn Ferry.is_balanced(self) -> Bool {
  @booked <= @census.aboard.size and every sight in @sights {
    balances(@census.aboard[..@booked], sight.longing, sight.packed)
  }
}

// Whether each item was tossed for the sight that it was packed for, and no sight got two.
pub spec fn is_as_packed(tossed: [Toss], sights: [Sight]) -> Bool {
  every turn, toss in tossed {
    sights.any(sight => sight.distance == toss.distance and sight.packed == toss.longing)
      and every earlier in 0..turn { tossed[earlier].distance != toss.distance }
  }
}

spec fn untried(sights: [Sight], tossed: [Toss]) -> [Sight] {
  sights.filter(sight => not tossed.any(toss => toss.distance == sight.distance))
}

// An item that's tossed as it was packed leaves one sight fewer that needs its kind.
proof fn answers_one_sight(sights: [Sight], tossed: [Toss], toss: Toss) {
  spec was = untried(sights, tossed)
  spec now = untried(sights, tossed + [toss])
  claim if is_as_packed(tossed + [toss], sights) {
    is_as_packed(tossed, sights) and every longing: Longing {
      now.count(sight => sight.packed == longing) + (if longing == toss.longing { 1 } else { 0 })
        <= was.count(sight => sight.packed == longing)
    }
  }
}

// The box is packed on top of what was kept, as the booking closes. Until the next packing, only a
// toss takes anything out of it, and nothing is added.
spec fn only_packs_or_tosses(before: Ferry, after: Ferry) -> Bool {
  if before.phase == :boarding and after.phase == :ready {
    is_packed_fairly(before.box, after.box, after.sights)
  } else {
    identical(after.box, before.box) or is_one_toss(before, after)
  }
}

// Whether one more item is in the river, and the box has lost just that.
spec fn is_one_toss(before: Ferry, after: Ferry) -> Bool {
  before.phase == :sailing
    and after.tossed.size == before.tossed.size + 1
    and after.tossed.last() is some(toss)
    and every longing: Longing {
      after.box.count(longing)
        == before.box.count(longing) - (if longing == toss.longing { 1 } else { 0 })
    }
}

spec fn tick_leaves_box_alone(before: Ferry, after: Ferry) -> Bool {
  // No tick changes the box, except the one that packs it.
  (if before.phase != :boarding or after.phase == :boarding { identical(after.box, before.box) })
    // From then until the ferry turns back, no tick changes what's afloat.
    and if before.phase is not :boarding | :returning {
      after.sights == before.sights and after.tossed == before.tossed
    }
}
