// The ground is measured at the points of a triangular lattice. Between three points it's flat, so
// the water and the contour lines agree on what's connected.
//
// The map is 1000 units wide and high, and (0, 0) is its middle. North is up, toward negative y.
import math { tau }
import vectors { Vec2, vec2 }

pub type Position = Vec2<F64>

pub const map_size = 1000.0
pub const spacing = 9.0
const row_spacing = spacing * 0.75.sqrt()

// These leave a point or two to spare beyond each edge of the map.
const middle_column = 58
const middle_row = 66
const columns = middle_column * 2 + 1
const rows = middle_row * 2 + 1
pub const point_count = columns * rows

// The six directions go clockwise from east. Each is some steps east, and some southeast.
pub const directions = [(1, 0), (0, 1), (-1, 1), (-1, 0), (0, -1), (1, -1)]

// The point that's this many steps from the middle of the map.
pub fn point_at(east: Int, southeast: Int) -> Size? {
  row = middle_row + southeast
  column = middle_column + east + southeast.floor_div(2)
  if 0 <= row < rows and 0 <= column < columns { row * columns + column } else { none }
}

fn steps_to(point: Int) -> (Int, Int) {
  southeast = point / columns - middle_row
  (point % columns - middle_column - southeast.floor_div(2), southeast)
}

pub fn position(point: Int) -> Position {
  (east, southeast) = steps_to(point)
  vec2((F64(east) + F64(southeast) / 2.0) * spacing, F64(southeast) * row_spacing)
}

pub fn neighbor(point: Int, direction: Int) -> Size? {
  (east, southeast) = steps_to(point)
  point_at(east + directions[direction].0, southeast + directions[direction].1)
}

pub fn is_on_edge(point: Int) -> Bool {
  not (0 < point / columns < rows - 1 and 0 < point % columns < columns - 1)
}

// `bearing` is in whole turns, clockwise from north.
pub fn toward(bearing: F64, distance: F64) -> Position {
  vec2((bearing * tau).sin(), -(bearing * tau).cos()) * distance
}

test "each neighbor is one step away, and leads back" (point: u16) {
  if point >= point_count { return }
  for direction in 0..6 {
    next = neighbor(point, direction) else {
      expect is_on_edge(point)
      continue
    }

    step = toward(0.25 + F64(direction) / 6.0, spacing)
    expect (position(point) + step - position(next)).length() < 0.001
    expect neighbor(next, (direction + 3) % 6) == Int(point)
  }
}
