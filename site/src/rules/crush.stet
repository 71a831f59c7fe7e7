// Where the stampede is thickest, so that bystanders can get out of its way.
import shading { Vec2, clamp, vec2 }
import ./census { Passenger }
import ./deck

// Each cell is a square metre, and the grid has a margin around the deck.
const columns = 68
const rows = 96

pub type Crush { cells: List<F32> }

pub fn Crush.of(aboard: [Passenger]) -> Crush {
  var cells = List.filled(columns * rows, F32(0))
  for passenger in aboard {
    stance = passenger.stance
    if stance.thrill > 0 { cells[cell_at(stance.place())] += stance.thrill }
  }

  Crush { cells: blurred(blurred(cells, 1), columns) }
}

fn cell_at(place: Vec2) -> Size {
  column = (place.x + columns / 2).to_int_clamped(1, columns - 2)
  row = (place.y + rows / 2).to_int_clamped(1, rows - 2)
  row * columns + column
}

fn blurred(cells: [F32], stride: Size) -> List<F32> {
  var smooth = List.filled(cells.size, F32(0))
  for cell in stride..cells.size - stride {
    smooth[cell] = cells[cell] * 0.4 + (cells[cell - stride] + cells[cell + stride]) * 0.3
  }

  smooth
}

// Which way a bystander is shoved. Its length is less than 1.
pub fn Crush.shove(self, place: Vec2) -> Vec2 {
  // The crush thins out over the side, so it's felt from a few steps inboard. Otherwise bystanders
  // would be squeezed against the rail.
  inboard = max(deck.rail_at(place.y) - 4, 0)
  cell = cell_at(vec2(clamp(place.x, -inboard, inboard), place.y))
  slope = vec2(@cells[cell - 1] - @cells[cell + 1], @cells[cell - columns] - @cells[cell + columns])
  slope / (slope.length() + 5)
}
