// Those who have spilled, on their way back to the queue.
part of ferry

spec fn tick_brings_waders_in(before: Ferry, after: Ferry) -> Bool {
  (were_wading, wading) = (before.census.wading, after.census.wading)

  // Each wader who hasn't just fallen in is at least ten centimetres nearer to the queue.
  all_advance = every index, wader in wading {
    index >= wading.size - (after.soakings - before.soakings) or any was in were_wading {
      was.shade == wader.shade and -deck.mooring < wader.distance <= was.distance - metre / 10
    }
  }

  // And they wade the whole way: whoever was more than two metres out is still in the river.
  all_advance and every was in were_wading {
    was.distance <= 2 * metre - deck.mooring
      or wading.any(
        wader => wader.shade == was.shade and wader.distance >= was.distance - 2 * metre
      )
  }
}

// They put on a spurt when there's a ferry to catch.
fn wade(edit waders: Census, during: Phase) {
  haste = if during is :returning | :boarding or during.is_at_jetty() { 6 } else { 1 }
  waders.wade(wader => u16((100 + Int(wader.shade % 97) * 2) * haste))
}
