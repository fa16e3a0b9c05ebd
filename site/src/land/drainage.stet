// Works out where rain runs to, and where the passes are.
import ./lakes { Pass }
import ./lattice

// A pass, and the point of the map that it's at.
pub data Saddle { pass: Pass, point: Size }

// `hollow_of` gives the hollow that each point drains into. The land beyond the rim counts as one
// more, whose number is `outside`.
pub data Drainage { heights: List<Int>, hollow_of: List<Size>, outside: Size }

// Grows each hollow uphill from its bottom, lowest point first. Any other dip is filled in on the
// way, so that every point has a path down to the bottom of its hollow.
pub fn Drainage.new(take heights: List<Int>, bottoms: [Size]) -> Drainage {
  outside = bottoms.size
  var found = List.filled_by(lattice.point_count, point => {
    if lattice.is_on_edge(point) { some(outside) } else { bottoms.find_where(it => it == point) }
  })

  var frontier = Heap<(Int, Int)>()
  for point, hollow in found {
    if hollow is not none { frontier.push((heights[point], point), is_lower) }
  }

  while frontier.pop(is_lower) is some((height, point)) {
    for direction in 0..6 {
      next = lattice.neighbor(point, direction) else continue
      if found[next] is not none { continue }
      found[next] = found[point]
      heights[next] = max(heights[next], height)
      frontier.push((heights[next], next), is_lower)
    }
  }

  Drainage { heights, hollow_of: found.map(it => it else panic("a point was missed")), outside }
}

fn is_lower(a: (Int, Int), b: (Int, Int)) -> Bool { a < b }

// The heights of each hollow's points.
pub fn Drainage.grounds(self) -> List<List<Int>> {
  var grounds = List.filled(@outside, List<Int>())
  for point, hollow in @hollow_of {
    if hollow != @outside { grounds[hollow].push(@heights[point]) }
  }

  grounds
}

// The lowest way between each two hollows that touch, from the lowest pass to the highest. In each
// pass, the hollow with the smaller number is first.
pub fn Drainage.saddles(self) -> List<Saddle> {
  var lowest = Map<(Size, Size), Saddle>()
  for point, first in @hollow_of {
    for direction in 0..6 {
      next = lattice.neighbor(point, direction) else continue
      second = @hollow_of[next]
      if first >= second { continue }
      top = if @heights[next] > @heights[point] { next } else { point }
      height = @heights[top]
      if lowest.get((first, second)) is some(known) and known.pass.height <= height { continue }
      lowest[(first, second)] = Saddle { pass: Pass { first, second, height }, point: top }
    }
  }

  lowest.values().sorted_by(saddle => saddle.pass.height)
}
