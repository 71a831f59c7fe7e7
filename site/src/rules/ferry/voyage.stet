// The way over the river, the landing, and the way back.
part of ferry

// These are for one tick.
pub const sailing_speed = 2 * metre / 5
const returning_speed = 5 * metre

fn Ferry.sail(edit self) {
  proved require @phase == :sailing
  claim is_shipping_fair(old self, self) and is_spilling_fair(old self, self)
  claim old @distance <= @distance <= old @distance + sailing_speed
  claim if @phase == :sailing { @distance > old @distance }
  claim @soakings + @census.aboard.size == old (@soakings + @census.aboard.size)

  spec was = @plan()
  @distance += eased(sailing_speed, @distance, river_width(@sights) - @distance)
  proof plan.asks_no_more(was, still_open(@planned, @sights, @tossed, @distance))
  @farthest = @distance
  @ship_water()
  if @phase == :sailing and @distance >= river_width(@sights) { @phase = :landing }
}

// The ferry gathers way as it leaves one bank, and loses it as it nears the other.
fn eased(speed: Int, behind: Int, ahead: Int) -> Int {
  min(min(speed, speed / 10 + min(behind, ahead) / 16), ahead)
}

fn Ferry.land(edit self) {
  proved require @phase == :landing

  for index in reverse 0..@census.aboard.size {
    if @census.aboard[index].stance.is_at_bow() { @census.deliver(index) }
  }

  if @census.aboard.is_empty() { @phase = :returning }
}

fn Ferry.row_back(edit self) {
  proved require @phase == :returning

  @bilge = @bilge * 9 / 10
  if @census.delivered.size == population {
    @phase = :dawn
  } else if @distance > 0 {
    @distance -= eased(returning_speed, river_width(@sights) - @distance, @distance)
  } else {
    @open_booking()
  }
}
