// The points that can be walked to without climbing above a level. This knows nothing of hollows or
// passes, so it checks them.
fn reachable(heights: [Int], start: Size, level: Int) -> Set<Size> {
  var seen = Set.of([start]), waiting: List<Size> = [start]
  while waiting.pop() is some(point) {
    for direction in 0..6 {
      next = lattice.neighbor(point, direction) else continue
      if heights[next] > level or seen.has(next) { continue }
      seen.add(next)
      waiting.push(next)
    }
  }

  seen
}

fn bottom_of(hollow: Hollow) -> Size {
  for point in 0..lattice.point_count {
    if lattice.position(point) == hollow.center { return point }
  }

  panic("a hollow isn't at a point")
}

test "the water leaves at the lowest level from which it can reach the edge of the map" {
  check_outlet(Crater(each(1..=12)))
}

test "the same goes for a crater of any number" (number: u32) {
  set_time_limit(120s)
  check_outlet(Crater(number))
}

fn check_outlet(crater: Crater) {
  (heights, outlet) = (crater.drainage.heights, crater.outlet)
  start = bottom_of(crater.chart.hollows[0])
  expect not reachable(heights, start, outlet.height - 1).any(it => lattice.is_on_edge(it))
  expect reachable(heights, start, outlet.height).any(it => lattice.is_on_edge(it))
  expect crater.chart.levels_after(outlet.rainfall).all(level => level == outlet.height)
  expect crater.chart.levels_after(outlet.rainfall - 1).all(level => level < outlet.height)

  gap = crater.chart.gaps[outlet.gap]
  expect gap.lowest <= outlet.height <= highest_possible(crater.chart.gaps)
  expect crater.chart.stages.last() == List.filled(5, highest_possible(crater.chart.gaps))
}

test "the survey doesn't give away where in its range the outlet is" {
  thirds = List.filled_by(12, number => {
    crater = Crater(number + 1)
    (crater.outlet.height - crater.chart.gaps[crater.outlet.gap].lowest) / 24
  })

  expect Set.of(thirds) == Set.of([0, 1, 2])
}

test "a crater isn't used if a hollow gets to the outlet early, or the lake jumps past it" {
  (stages, is_used): (List<List<Int>>, Bool) =
    each(([[9, 9], [10, 10]], true), ([[9, 10], [10, 10]], false), ([[9, 9], [10, 11]], false))
  chart = Chart { hollows: [], saddles: [], gaps: [], grounds: [], stages }
  expect arrives_level(chart, Outlet { gap: 0, point: 0, height: 10, rainfall: 1 }) == is_used
}

test "no lake ever stands above ground that it could run to" {
  crater = Crater(each(1..=4))
  for rainfall in 20..crater.outlet.rainfall by 90 {
    levels = crater.chart.levels_after(rainfall)
    for number, hollow in crater.chart.hollows {
      bed = reachable(crater.drainage.heights, bottom_of(hollow), levels[number] - 1)
      expect bed.all(point => levels[crater.drainage.hollow_of[point]] == levels[number])
    }
  }
}

// This goes by the map's points, so it checks the ground that each hollow was given too.
test "the table's lakes hold all the rain that fell inside the rim, to within a step" {
  crater = Crater(each(1..=4))
  drainage = crater.drainage
  for rainfall in 1..crater.chart.stages.size by 15 {
    var fallen = 0, held = 0, room = 0
    for point, hollow in drainage.hollow_of {
      if hollow == drainage.outside { continue }
      depth = crater.chart.stages[rainfall][hollow] - drainage.heights[point]
      fallen += rainfall
      held += 10 * max(0, depth)
      room += 10 * max(0, depth + 1)
    }

    expect held <= fallen < room
  }
}

test "a number always gives the same crater" {
  expect Crater(7) == Crater(7)
  expect Crater(7).drainage != Crater(8).drainage
}
