// Where every shade is. Other modules can only move one through these methods, so none can be lost
// or counted twice, whatever they do.
import ./deck { Stance }
import ./longings { Longing, Shade, longing_of, party_size, population, scramble }

// `rank` is how many with the same longing were aboard before this one.
pub data Passenger { shade: Shade, rank: u32, stance: Stance }

// x is measured from the ferry's line, and `distance` from where the ferry sets out.
pub data Wader { shade: Shade, x: i32, distance: i32, ticks_wet: i32 = 0 }

pub type Census {
  pub readonly queuing: List<Shade>,
  pub readonly aboard: List<Passenger> = [],
  pub readonly wading: List<Wader> = [],
  pub readonly delivered: List<Shade> = [],
}
  // Every shade is in exactly one of the four places, and there's nobody else in any of them.
  claim every shade: Shade {
    @queuing.count(other => other == shade)
        + @aboard.count(passenger => passenger.shade == shade)
        + @wading.count(wader => wader.shade == shade)
        + @delivered.count(other => other == shade)
      == (if shade < population { 1 } else { 0 })
  }
  claim @queuing.size + @aboard.size + @wading.size + @delivered.size == population

// Everyone begins in the queue, where the seed decides the order of the parties.
pub fn Census.new(seed: u32) -> Census {
  claim result.queuing.size == population

  var queuing = List<Shade>()
  for ticket in 0..population {
    invariant every shade: Shade {
      queuing.count(other => other == shade) == (if shade < ticket { 1 } else { 0 })
    }

    queuing.push(Shade(ticket))
  }

  queuing.sort_by(shade => scramble(scramble(seed) +% shade / party_size))
  Census { queuing }
}

pub spec fn Census.is_aboard(self, shade: Shade) -> Bool {
  @aboard.count(passenger => passenger.shade == shade) > 0
}

// How many of these passengers have a longing.
pub fn headcount(passengers: [Passenger], longing: Longing) -> Size {
  passengers.count(passenger => longing_of(passenger.shade) == longing)
}

// The same for all of the longings at once, in their order.
pub fn headcounts(passengers: [Passenger]) -> List<Size> {
  claim result.size == Longing.all.size
  claim every longing: Longing { result[Int(longing)] == headcount(passengers, longing) }

  var counts = List.filled(Longing.all.size, Size(0))
  for passenger in passengers { counts[Int(longing_of(passenger.shade))] += 1 }
  counts
}

// The same for shades who aren't aboard.
pub fn tally(shades: [Shade], longing: Longing) -> Size {
  shades.count(shade => longing_of(shade) == longing)
}

// Everyone has just one of the six longings.
pub proof fn all_are_counted(passengers: [Passenger], shades: [Shade]) {
  claim headcount(passengers, :dogs)
      + headcount(passengers, :bread)
      + headcount(passengers, :rain)
      + headcount(passengers, :gossip)
      + headcount(passengers, :gardens)
      + headcount(passengers, :music)
    == passengers.size
  claim tally(shades, :dogs)
      + tally(shades, :bread)
      + tally(shades, :rain)
      + tally(shades, :gossip)
      + tally(shades, :gardens)
      + tally(shades, :music)
    == shades.size
}

// Whether each crowd splits in half by rank, with at most one left over.
pub spec fn splits_evenly(passengers: [Passenger]) -> Bool {
  every longing: Longing {
    passengers.count(
      passenger => longing_of(passenger.shade) == longing and passenger.rank % 2 == 1
    ) == headcount(passengers, longing) / 2
  }
}

// Takes shades from the front of the queue, and stands each one where `place` says.
pub fn Census.board(edit self, count: Size, place: pure fn(Shade) -> Stance) {
  require count <= @queuing.size
  claim @queuing == (old @queuing)[count..]
  claim @aboard.size == old @aboard.size + count
  claim identical(@aboard[..old @aboard.size], (old @aboard)[..])
  claim @wading == old @wading and @delivered == old @delivered
  claim if splits_evenly(old @aboard) { splits_evenly(@aboard) }
  claim every longing: Longing {
    headcount(@aboard, longing)
      == headcount(old @aboard, longing) + tally((old @queuing)[..count], longing)
  }

  var ranks = headcounts(@aboard)
  for shade in @queuing[..count] {
    invariant ranks.size == Longing.all.size
    invariant every longing: Longing { ranks[Int(longing)] == headcount(@aboard, longing) }
    invariant if splits_evenly(old @aboard) { splits_evenly(@aboard) }

    edit rank = ranks[Int(longing_of(shade))]
    @aboard.push(Passenger { shade, rank: u32(rank), stance: place(shade) })
    rank += 1
  }

  @queuing.remove_range(0, count)
}

// Moves the passengers about the deck.
pub fn Census.walk(edit self, step: pure fn(Shade, u32, edit Stance)) {
  claim identical(self, Census { ..old self, aboard: @aboard })
  claim @aboard.map(passenger => passenger.shade) == (old @aboard).map(passenger => passenger.shade)
  claim if splits_evenly(old @aboard) { splits_evenly(@aboard) }
  claim every longing: Longing {
    headcount(@aboard, longing) == headcount(old @aboard, longing)
  }

  for edit passenger in @aboard { step(passenger.shade, passenger.rank, edit passenger.stance) }
}

// Drops a passenger in the river, just where they stood. The ferry has come `distance` so far.
pub fn Census.spill(edit self, index: Size, distance: Int) {
  require index < @aboard.size
  claim @wading.size == old @wading.size + 1
  claim @wading.last()?.shade == old @aboard[index].shade
  claim @queuing == old @queuing and @delivered == old @delivered

  Passenger { shade, stance, .. } = @aboard.swap_remove(index)
  @wading.push(Wader { shade, x: stance.x, distance: i32(distance - stance.y) })
}

// Brings each wader nearer to the bank. Those who reach it join the back of the queue.
pub fn Census.wade(edit self, stride: pure fn(Wader) -> u16) {
  claim @queuing[..old @queuing.size] == old @queuing
  claim identical(@aboard, old @aboard) and @delivered == old @delivered

  // Whoever is still in the river has taken a stride, and has yet to reach the bank.
  claim every wader in @wading {
    wader.distance > -deck.mooring and any was in old @wading {
      was.shade == wader.shade and wader.distance == was.distance - stride(was)
    }
  }

  // Nobody gets out any sooner.
  claim every was in old @wading {
    was.distance - stride(was) <= -deck.mooring or any wader in @wading {
      wader.shade == was.shade and wader.distance == was.distance - stride(was)
    }
  }

  for index in reverse 0..@wading.size {
    invariant index <= @wading.size and @wading[..index] == (old @wading)[..index]
    invariant every was in (old @wading)[index..] {
      was.distance - stride(was) <= -deck.mooring or any wader in @wading[index..] {
        wader.shade == was.shade and wader.distance == was.distance - stride(was)
      }
    }

    invariant every wader in @wading[index..] {
      wader.distance > -deck.mooring and any was in old @wading {
        was.shade == wader.shade and wader.distance == was.distance - stride(was)
      }
    }

    @wading[index].distance -= stride(@wading[index])
    @wading[index].ticks_wet += 1
    if @wading[index].distance <= -deck.mooring { @queuing.push(@wading.swap_remove(index).shade) }
  }
}

pub fn Census.deliver(edit self, index: Size) {
  require index < @aboard.size
  claim @delivered == old @delivered + [old @aboard[index].shade]
  claim @queuing == old @queuing and @wading == old @wading

  @delivered.push(@aboard.swap_remove(index).shade)
}
