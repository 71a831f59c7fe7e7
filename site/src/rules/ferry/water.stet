// How the ferry sits in the water, and what happens when a rail goes under.
part of ferry

// The ferry never carries on with a full bilge.
spec fn Ferry.is_afloat_or_swamped(self) -> Bool {
  (if @phase is :sailing | :landing { @freeboard() > 0 })
    and if @phase == :swamped { @bilge == hull.brimful }
}

// Several claims lapse once someone spills, so that count can't be allowed to run ahead.
spec fn counts_each_spill(before: Ferry, after: Ferry) -> Bool {
  after.spilled - before.spilled == after.soakings - before.soakings or after.phase == :boarding
}

spec fn tick_ships_water_fairly(before: Ferry, after: Ferry) -> Bool {
  left_deck = before.census.aboard.size - after.census.aboard.size

  // Under way, what the river does follows from where everyone stands once they've moved.
  (if before.phase == :sailing {
    is_shipping_fair(before, after) and is_spilling_fair(before, after)
  })
    // A moored ferry ships no water, however it leans.
    and if before.phase is :boarding | :landing or before.phase.is_at_jetty() {
      after.bilge == before.bilge
    }
    // Nobody goes in at any other time, unless the ferry is swamped, and each soaking is counted.
    and after.soakings - before.soakings
      == (if before.phase is :sailing | :swamped { left_deck } else { 0 })
}

pub fn Ferry.lean(self) -> Int {
  claim result == @census.aboard.sum(passenger => Int(passenger.stance.x)) / hull.stiffness

  hull.lean(@census.aboard)
}

pub fn Ferry.freeboard(self) -> Int { hull.freeboard(@census.aboard.size, @bilge) }

// How far the low rail is under water.
fn Ferry.dip(self) -> Size { max(@lean().abs() - @freeboard(), 0) }

// At 100, the bilge water has used up all of the freeboard.
pub fn Ferry.percent_flooded(self) -> Int {
  claim 0 <= result <= 100
  claim (result == 100) == (@freeboard() <= 0)
  claim if @bilge == 0 { result == 0 }

  when_dry = hull.freeboard(@census.aboard.size, 0)
  min(100 * (when_dry - @freeboard()) / when_dry, 100)
}

fn Ferry.ship_water(edit self) {
  proved require @phase == :sailing

  // While both rails are clear, no water comes in and nobody falls out.
  claim if old @dip() == 0 { identical(@census, old @census) and @bilge <= old @bilge }
  claim if old @dip() > 0 { @bilge > old @bilge }
  claim is_shipping_fair(old self, self) and is_spilling_fair(old self, self)
  claim @soakings + @census.aboard.size == old (@soakings + @census.aboard.size)

  dip = @dip()
  if dip > 0 { @wash_off(dip / 16, Side.of(@lean())) }
  bilge = hull.next_bilge(@bilge, dip)
  if hull.freeboard(@census.aboard.size, bilge) > 0 {
    @bilge = bilge
  } else {
    (@phase, @bilge) = (:swamped, hull.brimful)
  }
}

// Water comes in just when a rail is under, and the ferry is swamped just when that water has used
// up the last of its freeboard. Swamping fills the bilge, so `after.bilge` would be no evidence.
spec fn is_shipping_fair(before: Ferry, after: Ferry) -> Bool {
  dip = lean_before_spills(before, after).abs() - before.freeboard()
  if dip <= 0 {
    return after.bilge <= before.bilge and after.phase != :swamped
  }

  bilge = before.bilge + dip.ceil_div(4)
  if bilge >= hull.bilge_capacity(after.census.aboard.size) {
    after.phase == :swamped
  } else {
    after.phase != :swamped and after.bilge == bilge
  }
}

// Whoever falls stood at a rail that was under water.
spec fn is_spilling_fair(before: Ferry, after: Ferry) -> Bool {
  lean = lean_before_spills(before, after)
  fallen(before, after).size == before.census.aboard.size - after.census.aboard.size
    and every wader in fallen(before, after) {
      before.census.is_aboard(wader.shade)
        and lean.abs() > before.freeboard()
        and fell_from(wader, if lean > 0 { :right } else { :left }, after.distance)
    }
}

// Those who have left the deck are the newest waders.
spec fn fallen(before: Ferry, after: Ferry) -> [Wader] {
  (wading, count) = (after.census.wading, before.census.aboard.size - after.census.aboard.size)
  if 0 <= count <= wading.size { wading[wading.size - count..] } else { [] }
}

// The lean once everyone had moved, with the fallen put back where they stood.
spec fn lean_before_spills(before: Ferry, after: Ferry) -> Int {
  staying = after.census.aboard.sum(passenger => Int(passenger.stance.x))
  (staying + fallen(before, after).sum(wader => Int(wader.x))) / hull.stiffness
}

// Whether a wader is at a rail of a ferry that has come this far.
spec fn fell_from(wader: Wader, side: Side, distance: Int) -> Bool {
  y = distance - wader.distance
  -deck.half_beam <= wader.x <= deck.half_beam
    and -deck.half_length <= y <= deck.half_length
    and deck.Stance { x: wader.x, y: i32(y) }.is_at_rail(side)
}

// Spills those who stand at one rail, up to a limit.
fn Ferry.wash_off(edit self, limit: Size, side: Side) {
  proved require @phase == :sailing

  claim identical(self, Ferry {
    ..old self,
    census: @census,
    spilled: @spilled,
    soakings: @soakings,
  })

  claim @census.queuing == old @census.queuing and @census.delivered == old @census.delivered
  claim 0 <= old @census.aboard.size - @census.aboard.size <= limit
  claim @soakings + @census.aboard.size == old (@soakings + @census.aboard.size)
  claim lean_before_spills(old self, self) == old @lean()
  claim every wader in fallen(old self, self) {
    fell_from(wader, side, @distance) and (old @census).is_aboard(wader.shade)
  }

  var washed_off = 0
  for index in reverse 0..@census.aboard.size {
    invariant 0 <= washed_off <= limit
      and @census.wading.size == old @census.wading.size + washed_off
    invariant every i in 0..index { @census.aboard[i].shade == (old @census.aboard)[i].shade }
    invariant every wader in @census.wading[old @census.wading.size..] {
      (old @census).is_aboard(wader.shade)
    }

    invariant @census.aboard.sum(passenger => Int(passenger.stance.x))
        + @census.wading[old @census.wading.size..].sum(wader => Int(wader.x))
      == (old @census.aboard).sum(passenger => Int(passenger.stance.x))

    if washed_off == limit { return }
    if @census.aboard[index].stance.is_at_rail(side) {
      @spill(index)
      washed_off += 1
    }
  }
}

fn Ferry.spill(edit self, index: Size) {
  proved require @phase is :sailing | :swamped

  @census.spill(index, @distance)
  @spilled += 1
  @soakings += 1
}

fn Ferry.abandon_ship(edit self) {
  proved require @phase == :swamped
  claim @soakings + @census.aboard.size == old (@soakings + @census.aboard.size)

  for _ in 0..min(600, @census.aboard.size) { @spill(@census.aboard.size - 1) }
  if @census.aboard.is_empty() { @phase = :returning }
}
