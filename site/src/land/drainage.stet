// Works out where rain runs to, and where the passes are.
import ./lakes { Pass }
import ./lattice

// A pass, and the point of the map that it's at.
pub data Saddle { pass: Pass, point: Size }

// `hollow_of` gives the hollow that each point drains into. The land beyond the rim counts as one
// more, whose number is `outside`.
pub data Drainage { heights: List<Int>, hollow_of: List<Size>, outside: Size }

// Grows each hollow uphill from its bottom, lowest point first. Any other dip is filled in on the
// way, so that every point has a path down to the bottom of its hollow.
pub fn Drainage.new(take heights: List<Int>, bottoms: [Size]) -> Drainage {
  claim result.outside == bottoms.size and result.hollow_of.size == lattice.point_count
  claim every point, hollow in result.hollow_of {
    if lattice.is_on_edge(point) { hollow == result.outside } else { hollow <= result.outside }
  }

  outside = bottoms.size
  var found = List.filled_by(lattice.point_count, point => {
    if lattice.is_on_edge(point) { some(outside) } else { bottoms.find_where(it => it == point) }
  })

  var frontier = Heap<(Int, Int)>()
  for point, hollow in found {
    if hollow is not none { frontier.push((heights[point], point), is_lower) }
  }

  while frontier.pop(is_lower) is some((height, point)) {
    for direction in 0..6 {
      next = lattice.neighbor(point, direction) else continue
      if found[next] is not none { continue }
      found[next] = found[point]
      heights[next] = max(heights[next], height)
      frontier.push((heights[next], next), is_lower)
    }
  }

  Drainage { heights, hollow_of: found.map(it => it else panic("a point was missed")), outside }
}

fn is_lower(a: (Int, Int), b: (Int, Int)) -> Bool { a < b }

// The heights of each hollow's points.
pub fn Drainage.grounds(self) -> List<List<Int>> {
  claim result.size == @outside
  claim every hollow, ground in result { ground.size == @hollow_of.count(it => it == hollow) }

  var grounds = List.filled(@outside, List<Int>())
  for point, hollow in @hollow_of {
    if hollow != @outside { grounds[hollow].push(@heights[point]) }
  }

  grounds
}

// The pass that a step from this point would cross, if it leads into a hollow with a higher number.
pub spec fn Drainage.pass_on_step(self, point: Int, direction: Int) -> (Size, Size, Int)? {
  if not (0 <= point < @hollow_of.size and 0 <= direction < 6) { return none }
  next = try lattice.neighbor(point, direction)
  (first, second) = (@hollow_of[point], try @hollow_of.get(next))
  height = max(try @heights.get(point), try @heights.get(next))
  if first < second { (first, second, height) } else { none }
}

pub spec fn Drainage.has_step_over(self, pass: Pass) -> Bool {
  any point in 0..@hollow_of.size {
    any direction in 0..6 {
      @pass_on_step(point, direction) == some((pass.first, pass.second, Int(pass.height)))
    }
  }
}

// The lowest way between each two hollows that touch, from the lowest pass to the highest. In each
// pass, the hollow with the smaller number is first.
pub fn Drainage.saddles(self) -> List<Saddle> {
  claim every point in 0..@hollow_of.size {
    every direction in 0..6 {
      if @pass_on_step(point, direction) is some((first, second, height)) {
        any it in result {
          it.pass.first == first and it.pass.second == second and it.pass.height <= height
        }
      }
    }
  }

  claim every saddle in result { @has_step_over(saddle.pass) }
  claim every later, saddle in result {
    every earlier in 0..later { result[earlier].pass.height <= saddle.pass.height }
  }

  var lowest = Map<(Size, Size), Saddle>()
  for point, first in @hollow_of {
    invariant @are_real(lowest)
    invariant every done in 0..point {
      every way in 0..6 { @is_noted(done, way, lowest) }
    }

    for direction in 0..6 {
      invariant @are_real(lowest)
      invariant every done in 0..point {
        every way in 0..6 { @is_noted(done, way, lowest) }
      }

      invariant every way in 0..direction { @is_noted(point, way, lowest) }

      next = lattice.neighbor(point, direction) else continue
      second = @hollow_of[next]
      if first >= second { continue }
      top = if @heights[next] > @heights[point] { next } else { point }
      height = @heights[top]
      if lowest.get((first, second)) is some(known) and known.pass.height <= height { continue }
      lowest[(first, second)] = Saddle { pass: Pass { first, second, height }, point: top }
    }
  }

  lowest.values().sorted_by(saddle => saddle.pass.height)
}

spec fn Drainage.are_real(self, lowest: Map<(Size, Size), Saddle>) -> Bool {
  every pair, saddle in lowest {
    pair == (saddle.pass.first, saddle.pass.second) and @has_step_over(saddle.pass)
  }
}

spec fn Drainage.is_noted(
  self,
  point: Int,
  direction: Int,
  lowest: Map<(Size, Size), Saddle>,
) -> Bool {
  (first, second, height) = @pass_on_step(point, direction) else return true
  lowest.get((first, second)) is some(saddle) and saddle.pass.height <= height
}
