// Who comes aboard: first the booked load, and then the extras that Charon waves on.
part of ferry

// How many come aboard in one tick.
const gangway_flow = 200

// How many extras come aboard for each wave of Charon's hand.
pub const wave = 5000

spec fn Ferry.is_booked_fairly(self) -> Bool {
  aboard = @census.aboard.size
  aboard <= @invited <= full_load
    and if @phase == :boarding { @invited == booked_load }
    // The booked load is thirty thousand, or else everyone who has yet to cross, and the ferry
    // never sails without them.
    and if @phase.has_plan() {
      @booked == min(booked_load, population - @census.delivered.size)
        and @booked <= aboard + @spilled
    }
    // Every extra who has been waved on is either aboard or in the queue.
    and if @phase.is_at_jetty() { @invited <= aboard + @census.queuing.size }
    // The ferry sails with all of them and nobody else, and only waits while one is missing.
    and if @phase == :sailing { aboard + @spilled == @invited }
    and if @phase == :last_call { aboard < @invited }
}

spec fn tick_boards_fairly(before: Ferry, after: Ferry) -> Bool {
  (were_aboard, aboard) = (before.census.aboard.size, after.census.aboard.size)

  // The ferry waits for Charon to cast off, and only he invites extras.
  (if before.phase == :ready { after.phase == :ready })
    and if after.phase == :ready {
      after.invited == (if before.phase == :ready { before.invited } else { after.booked })
    }
    and if before.phase is :last_call | :sailing { after.invited == before.invited }
    // They come aboard until the last is on, and nobody does under way.
    and if before.phase.is_at_jetty() { aboard == min(were_aboard + gangway_flow, after.invited) }
    and if aboard > were_aboard { before.phase == :boarding or before.phase.is_at_jetty() }
    // Nobody gets off while the booked load is boarding.
    and if before.phase == :boarding { aboard >= were_aboard }
}

fn Ferry.open_booking(edit self) {
  proved require @phase == :returning and @distance == 0

  @crossing += 1
  (@phase, @invited, @booked) = (:boarding, booked_load, 0)
  (@sights, @planned, @tossed) = ([], [], [])
  (@farthest, @bilge, @spilled) = (0, 0, 0)
}

// If the queue runs out, the ferry waits for those who are still wading.
fn Ferry.board_the_booked(edit self) {
  proved require @phase == :boarding

  @admit()
  is_everyone = @census.queuing.is_empty() and @census.wading.is_empty()
  if @census.aboard.size == booked_load or is_everyone { @close_booking() }
}

// How many more could be waved aboard.
pub fn Ferry.room(self) -> Size {
  // The offer is never for more than are waiting or more than would fit, and stops at no less.
  spec uninvited = @census.queuing.size - (@invited - @census.aboard.size)
  claim result == (if @phase == :ready { min(uninvited, full_load - @invited) } else { 0 })

  if @phase != :ready { return 0 }
  max(min(full_load, @census.aboard.size + @census.queuing.size) - @invited, 0)
}

pub fn Ferry.wave_aboard(edit self, count: Size) {
  claim @invited == old @invited + min(count, old @room())
  claim identical(self, Ferry { ..old self, invited: @invited })

  // A wave adds to each crowd just what was shown for it.
  claim every longing: Longing {
    if count == wave {
      @crowd(longing) == (old self).crowd(longing) + (old @next_wave())[Int(longing)]
    }
  }

  @invited += min(count, @room())
}

// If anyone who was waved on has yet to board, the ferry leaves once they have.
pub fn Ferry.cast_off(edit self) {
  claim if old @phase == :ready { @phase is :last_call | :sailing } else { @phase == old @phase }
  claim identical(self, Ferry { ..old self, phase: @phase })
  claim keeps_crowds(old self, self)

  if @phase != :ready { return }
  @phase = if @census.aboard.size < @invited { :last_call } else { :sailing }
}

fn Ferry.admit(edit self) {
  proved require @phase == :boarding or @phase.is_at_jetty()
  claim if old @phase != :boarding {
    @census.aboard.size == min(old @census.aboard.size + gangway_flow, @invited)
      and keeps_crowds(old self, self)
  }

  waiting = min(@invited - @census.aboard.size, @census.queuing.size)
  if waiting > 0 { @census.board(min(waiting, gangway_flow), crowd.embarking) }
  if @phase == :last_call and @census.aboard.size == @invited { @phase = :sailing }
}
