// Traces contour lines through values that are given at each point of the lattice.
import ../land/lattice { Position }

// A closed line. Its last position joins its first.
pub type Ring = List<Position>

// The outlines of everywhere that the values are above a threshold. The map's edge counts as below
// it, so that every line closes.
pub fn rings_above(values: [Int], threshold: Int) -> List<Ring> {
  var rings = List<Ring>(), traced = Set<Int>()
  for point in 0..lattice.point_count {
    if not is_above(values, threshold, point) or is_above(values, threshold, point + 1) { continue }
    if not traced.has(point) {
      rings.push(trace_ring(values, threshold, point, edit traced))
    }
  }

  rings
}

fn is_above(values: [Int], threshold: Int, point: Int) -> Bool {
  values[point] > threshold and not lattice.is_on_edge(point)
}

// Walks round a region from just east of `start`, by turning about a point inside it until that
// comes upon another. `traced` gets each point that the line passes to the east of.
fn trace_ring(values: [Int], threshold: Int, start: Int, edit traced: Set<Int>) -> Ring {
  var ring = List<Position>(), inside = start, direction = 0
  loop {
    if direction == 0 { traced.add(inside) }
    ring.push(crossing(values, threshold, inside, step(inside, direction)))
    next = step(inside, (direction + 1) % 6)
    if is_above(values, threshold, next) {
      inside = next
      direction = (direction + 5) % 6
    } else {
      direction = (direction + 1) % 6
    }

    if inside == start and direction == 0 { return ring }
  }
}

fn step(point: Int, direction: Int) -> Int {
  lattice.neighbor(point, direction) else panic("only the edge lacks neighbors")
}

fn crossing(values: [Int], threshold: Int, inside: Int, outside: Int) -> Position {
  drop = values[inside] - min(values[outside], threshold)
  share = F64(values[inside] - threshold) / F64(drop)
  lattice.position(inside).mix(lattice.position(outside), share)
}

test "a circular ridge has one contour outside it and one inside, each at the right radius" {
  ridge = List.filled_by(lattice.point_count, point => {
    (10.0 * (100.0 - (lattice.position(point).length() - 200.0).abs())).to_int_clamped()
  })

  rings = rings_above(ridge, 600)
  expect rings.size == 2
  expect rings[0].size > 200 and rings[0].all(it => it.length().is_near(240.0, 0.3))
  expect rings[1].size > 150 and rings[1].all(it => it.length().is_near(160.0, 0.3))
  expect rings_above(ridge, 1000).is_empty()
}
