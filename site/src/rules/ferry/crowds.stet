// How many miss each thing, and how many the next wave would add.
part of ferry

pub spec fn Ferry.crowd(self, longing: Longing) -> Int {
  headcount(@census.aboard, longing) + tally(@census.queuing[..@yet_to_board()], longing)
}

// Whether each crowd is the size that it was. So those who board are those who were counted.
spec fn keeps_crowds(before: Ferry, after: Ferry) -> Bool {
  every longing: Longing { after.crowd(longing) == before.crowd(longing) }
}

// The size of each longing's crowd. At the jetty, that includes the extras who have yet to board.
pub fn Ferry.crowds(self) -> List<Size> {
  claim result.size == Longing.all.size
  claim every longing: Longing { result[Int(longing)] == @crowd(longing) }
  claim result.sum() == (if @phase.is_at_jetty() { @invited } else { @census.aboard.size })

  (aboard, coming) = (headcounts(@census.aboard), @census.queuing[..@yet_to_board()])
  proof census.all_are_counted(@census.aboard, coming)
  Longing.all.map(longing => aboard[Int(longing)] + tally(coming, longing))
}

// How many another wave would add to each of them.
pub fn Ferry.next_wave(self) -> List<Size> {
  claim result.size == Longing.all.size

  next = @census.queuing[@yet_to_board()..][..min(wave, @room())]
  Longing.all.map(longing => tally(next, longing))
}

// How many of those at the head of the queue have been waved on.
fn Ferry.yet_to_board(self) -> Size {
  if @phase.is_at_jetty() { @invited - @census.aboard.size } else { 0 }
}
