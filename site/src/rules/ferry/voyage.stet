// The way over the river, the landing, and the way back.
part of ferry

// These are for one tick.
pub const sailing_speed = 2 * metre / 5
const returning_speed = 5 * metre

spec fn Ferry.is_on_course(self) -> Bool {
  0 <= @distance <= river_width(@sights)
    and if @phase is :returning | :dawn { @farthest >= @distance } else { @farthest == @distance }
    // Each crossing starts from the near bank, with a dry bilge and nothing tossed.
    and if @phase == :boarding or @phase.is_at_jetty() {
      @distance == 0 and @bilge == 0 and @spilled == 0 and @tossed.is_empty()
    }
    and if @phase == :landing { @distance >= river_width(@sights) }
    and if @phase == :returning { @census.aboard.is_empty() }
    and if @phase == :dawn { @census.delivered.size == population }
}

spec fn keeps_course(before: Ferry, after: Ferry) -> Bool {
  (after.phase == :boarding or after.farthest == max(before.farthest, after.distance))
    // Whatever Charon does, shades are only delivered by a ferry that has reached the far bank.
    and (before.phase == :landing or after.census.delivered == before.census.delivered)
}

spec fn tick_travels_fairly(before: Ferry, after: Ferry) -> Bool {
  (were_across, across) = (before.census.delivered, after.census.delivered)

  // Nobody is ever taken back from the far bank, or gets there without crossing the whole river.
  were_across.is_prefix_of(across)
    and if across.size > were_across.size { after.distance >= river_width(after.sights) }
    // Once under way, the ferry makes headway on every tick.
    and if before.phase == :sailing {
      before.distance <= after.distance <= before.distance + sailing_speed
        and if after.phase == :sailing { after.distance > before.distance }
    }
    // Whoever leaves the deck at the far bank is delivered.
    and if before.phase == :landing {
      after.census.aboard.size + across.size == before.census.aboard.size + were_across.size
    }
}

fn Ferry.sail(edit self) {
  proved require @phase == :sailing
  claim is_shipping_fair(old self, self) and is_spilling_fair(old self, self)
  claim old @distance <= @distance <= old @distance + sailing_speed
  claim if @phase == :sailing { @distance > old @distance }
  claim @soakings + @census.aboard.size == old (@soakings + @census.aboard.size)

  spec was = @plan()
  @distance += eased(sailing_speed, @distance, river_width(@sights) - @distance)
  proof plan.asks_no_more(was, still_open(@planned, @sights, @tossed, @distance))
  @farthest = @distance
  @ship_water()
  if @phase == :sailing and @distance >= river_width(@sights) { @phase = :landing }
}

// The ferry gathers way as it leaves one bank, and loses it as it nears the other.
fn eased(speed: Int, behind: Int, ahead: Int) -> Int {
  min(min(speed, speed / 10 + min(behind, ahead) / 16), ahead)
}

fn Ferry.land(edit self) {
  proved require @phase == :landing

  for index in reverse 0..@census.aboard.size {
    if @census.aboard[index].stance.is_at_bow() { @census.deliver(index) }
  }

  if @census.aboard.is_empty() { @phase = :returning }
}

fn Ferry.row_back(edit self) {
  proved require @phase == :returning

  @bilge = @bilge * 9 / 10
  if @census.delivered.size == population {
    @phase = :dawn
  } else if @distance > 0 {
    @distance -= eased(returning_speed, river_width(@sights) - @distance, @distance)
  } else {
    @open_booking()
  }
}
