fn levels_after(take water: Water, centimeters: Int) -> List<Int> {
  for _ in 0..centimeters { water.rain() }
  water.levels()
}

// Each hollow is a well one point wide. The first catches rain on four points, and the second on
// one.
fn two_wells() -> Water {
  Water([[0, 99, 99, 99], [0]], [Pass { first: 0, second: 1, height: 8 }])
}

test "each hollow keeps its own rain until it reaches the pass" {
  expect levels_after(two_wells(), 10) == [4, 1]
  expect levels_after(two_wells(), 20) == [8, 2]
}

test "a full hollow waits at the pass while its rain fills the neighbor" {
  expect levels_after(two_wells(), 22) == [8, 3]
  expect levels_after(two_wells(), 30) == [8, 7]
}

test "merged hollows rise together" {
  expect levels_after(two_wells(), 32) == [8, 8]
  expect levels_after(two_wells(), 35) == [8, 8]
  expect levels_after(two_wells(), 40) == [10, 10]
}

test "water runs on through a full hollow, and leaves a higher pass dry" {
  passes = [
    Pass { first: 0, second: 1, height: 4 },
    Pass { first: 2, second: 1, height: 3 },
    Pass { first: 0, second: 3, height: 5 },
  ]
  water = Water([[0, 99, 99, 99, 99, 99, 99], [0], [0], [0]], passes)
  expect levels_after(water, 10) == [4, 3, 2, 1]
}

type Few = Int where 0 <= it < 4
type Low = Int where 0 <= it < 12

// Four hollows, with these points and ridges.
fn land(points: [(Few, Low)], ridges: [(Few, Few, Low)]) -> (List<List<Int>>, List<Pass>) {
  var grounds: List<List<Int>> = [[0], [1], [2], [3]]
  for (hollow, height) in points { grounds[hollow].push(height) }
  passes = ridges
    .filter(it => it.0 != it.1)
    .map(((first, second, height)) => Pass { first, second, height })
  (grounds, passes)
}

test "on any ground, no water is lost and every lake is as high as its water can reach" (
  points: List<(Few, Low)>,
  ridges: List<(Few, Few, Low)>,
) {
  (grounds, passes) = land(points, ridges)
  var water = Water(grounds, passes)
  for fallen in 1..=80 {
    water.rain()
    levels = water.levels()
    expect water.pools.sum(it => it.held) == fallen * (points.size + 4)
    for hollow, level in levels {
      lake = lake_around(hollow, passes, levels)
      members = [0, 1, 2, 3].filter(it => lake.covers[it])
      held = members.sum(it => water.pools[it].held)
      if passes.any(pass => lake.ends_at(pass) and level >= pass.height) {
        expect held == members.sum(it => volume_below(grounds[it], level))
      } else {
        expect held < members.sum(it => volume_below(grounds[it], level + 1))
      }
    }
  }
}

fn sides_reached(passes: [Pass], levels: [Int]) -> List<(Bool, Bool)> {
  passes.map(pass => (levels[pass.first] >= pass.height, levels[pass.second] >= pass.height))
}

test "on any ground, a pass is said to be spilling just when water is crossing it, and that way" (
  points: List<(Few, Low)>,
  ridges: List<(Few, Few, Low)>,
) {
  (grounds, passes) = land(points, ridges)
  var water = Water(grounds, passes)
  for _ in 0..80 {
    before = copy water
    water.rain()
    levels = water.levels()

    // The overflow changes course partway through a centimeter in which a pass is reached.
    if sides_reached(passes, levels) != sides_reached(passes, before.levels()) { continue }
    for at, pass in passes {
      crossed = water.crossings[at].flow - before.crossings[at].flow
      source = if crossed > 0 { pass.first } else { pass.second }
      is_spilling = crossed != 0 and not pass.joins(levels)
      expect lakes.spilling_side(at, passes, levels)
        == if is_spilling { some(source) } else { none }
    }
  }
}
