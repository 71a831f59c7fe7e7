// Who comes aboard: first the booked load, and then the extras that Charon waves on.
part of ferry

// How many come aboard in one tick.
const gangway_flow = 200

// How many extras come aboard for each wave of Charon's hand.
pub const wave = 5000

fn Ferry.open_booking(edit self) {
  proved require @phase == :returning and @distance == 0

  @crossing += 1
  (@phase, @invited, @booked) = (:boarding, booked_load, 0)
  (@sights, @planned, @tossed) = ([], [], [])
  (@farthest, @bilge, @spilled) = (0, 0, 0)
}

// If the queue runs out, the ferry waits for those who are still wading.
fn Ferry.board_the_booked(edit self) {
  proved require @phase == :boarding

  @admit()
  is_everyone = @census.queuing.is_empty() and @census.wading.is_empty()
  if @census.aboard.size == booked_load or is_everyone { @close_booking() }
}

fn Ferry.close_booking(edit self) {
  proved require @phase == :boarding
  proved require @census.aboard.size == min(booked_load, population - @census.delivered.size)

  @booked = @census.aboard.size
  @invited = @booked
  @sights = course.chart(@census.aboard, edit @rng)
  @box.pack_for(@sights, edit @rng)
  @planned = @sights.map(sight => some(sight.packed))
  @phase = :ready
}

// How many more could be waved aboard.
pub fn Ferry.room(self) -> Size {
  // The offer is never for more than are waiting or more than would fit, and stops at no less.
  spec uninvited = @census.queuing.size - (@invited - @census.aboard.size)
  claim result == (if @phase == :ready { min(uninvited, full_load - @invited) } else { 0 })

  if @phase != :ready { return 0 }
  max(min(full_load, @census.aboard.size + @census.queuing.size) - @invited, 0)
}

pub fn Ferry.wave_aboard(edit self, count: Size) {
  claim @invited == old @invited + min(count, old @room())
  claim identical(self, Ferry { ..old self, invited: @invited })

  // A wave adds to each crowd just what was shown for it.
  claim every longing: Longing {
    if count == wave {
      @crowd(longing) == (old self).crowd(longing) + (old @next_wave())[Int(longing)]
    }
  }

  @invited += min(count, @room())
}

// If anyone who was waved on has yet to board, the ferry leaves once they have.
pub fn Ferry.cast_off(edit self) {
  claim if old @phase == :ready { @phase is :last_call | :sailing } else { @phase == old @phase }
  claim identical(self, Ferry { ..old self, phase: @phase })
  claim every longing: Longing { @crowd(longing) == (old self).crowd(longing) }

  if @phase != :ready { return }
  @phase = if @census.aboard.size < @invited { :last_call } else { :sailing }
}

fn Ferry.admit(edit self) {
  proved require @phase is :boarding | :ready | :last_call
  claim if old @phase != :boarding {
    @census.aboard.size == min(old @census.aboard.size + gangway_flow, @invited)
      and every longing: Longing { @crowd(longing) == (old self).crowd(longing) }
  }

  waiting = min(@invited - @census.aboard.size, @census.queuing.size)
  if waiting > 0 { @census.board(min(waiting, gangway_flow), crowd.embarking) }
  if @phase == :last_call and @census.aboard.size == @invited { @phase = :sailing }
}
