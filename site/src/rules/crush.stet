// How tightly the deck is packed. Shades edge away from the crush, and mind their own kind less
// than strangers. That's enough to make two crowds that meet head on sort themselves into lanes.
import shading { Vec2, vec2 }
import ./census { Passenger }
import ./longings { Longing, longing_of }

// Each cell is a square metre, and the grid has a margin around the deck.
const columns = 68
const rows = 96
const cells = columns * rows

const kinship: F32 = 0.42

// `by_longing` has a whole grid for each longing, one after another.
pub type Crush { everyone: List<F32>, by_longing: List<F32> }

pub fn Crush.of(aboard: [Passenger]) -> Crush {
  var counts = List.filled(Longing.all.size * cells, F32(0))
  for passenger in aboard {
    counts[Int(longing_of(passenger.shade)) * cells + cell_at(passenger.stance.place())] += 1
  }

  by_longing = blurred(blurred(counts, 1), columns)
  var everyone = List.filled(cells, F32(0))
  for cell, count in by_longing { everyone[cell % cells] += count }
  Crush { everyone, by_longing }
}

fn cell_at(place: Vec2) -> Size {
  column = (place.x + columns / 2).to_int_clamped(1, columns - 2)
  row = (place.y + rows / 2).to_int_clamped(1, rows - 2)
  row * columns + column
}

fn blurred(counts: [F32], stride: Size) -> List<F32> {
  var smooth = List.filled(counts.size, F32(0))
  for cell in stride..counts.size - stride {
    smooth[cell] = counts[cell] * 0.4 + (counts[cell - stride] + counts[cell + stride]) * 0.3
  }

  smooth
}

// Which way a shade is shoved, and how hard.
pub fn Crush.shove(self, longing: Longing, place: Vec2) -> Vec2 {
  cell = cell_at(place)
  vec2(
    @felt(longing, cell - 1) - @felt(longing, cell + 1),
    @felt(longing, cell - columns) - @felt(longing, cell + columns),
  )
}

fn Crush.felt(self, longing: Longing, cell: Size) -> F32 {
  @everyone[cell] - @by_longing[Int(longing) * cells + cell] * kinship
}
