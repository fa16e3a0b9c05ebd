fn east_of_middle(steps: Int) -> Size { lattice.point_at(steps, 0) else panic("off the map") }

// Two cones, 20 steps apart, whose sides rise by 9 for each step. The western one is 36 deeper.
fn two_cones() -> List<Int> {
  List.filled_by(lattice.point_count, point => {
    west = (lattice.position(point) - lattice.position(east_of_middle(-10))).length()
    east = (lattice.position(point) - lattice.position(east_of_middle(10))).length()
    min(west, east + 36.0).round().to_int_clamped()
  })
}

test "the pass between two cones is where their sides meet" {
  drainage = Drainage(two_cones(), [east_of_middle(-10), east_of_middle(10)])

  // The cones meet at 108. One row north, that ridge falls between two points that are both at 104.
  saddle = drainage.saddles()[0]
  expect saddle.pass == Pass { first: 0, second: 1, height: 104 }
  expect lattice.point_at(2, -1) == saddle.point
  expect drainage.hollow_of[east_of_middle(1)] == 0 and drainage.hollow_of[east_of_middle(3)] == 1
  expect drainage.grounds().map(ground => ground.min() else -1) == [0, 36]
}

test "a stray dip is filled to its lowest edge" {
  var heights = two_cones()
  heights[east_of_middle(-20)] = 0
  drainage = Drainage(heights, [east_of_middle(-10), east_of_middle(10)])
  expect drainage.heights[east_of_middle(-20)] == 81
}
