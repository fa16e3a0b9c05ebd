// Draws what's revealed when the clouds lift: the new river, and the permanent shore.
import browser
import ../land/crater { Outlet }
import ../land/lattice
import ../rules/board { Board }
import ../rules/ledger { Developer }
import ./ink { Pen }

// The river is drawn from this many steps inside the gap, so that it joins the lake.
const upstream_steps = 4
const downstream_steps = 50

pub fn draw_river(pen: Pen, heights: [Int], outlet: Outlet) {
  course = follow_valley(heights, outlet.point, upstream_steps, -1.0).reversed()
    + follow_valley(heights, outlet.point, downstream_steps, 1.0)
  river = Path2D()
  for i in 1..course.size {
    bend = lattice.position(course[i - 1])
    end = bend.mix(lattice.position(course[i]), 0.5)
    river.quadratic_curve_to(bend.x, bend.y, end.x, end.y)
  }

  ink.stroke(pen, river, "#f4fbf3", 15.0)
  ink.stroke(pen, river, "#62bacd", 10.0)
}

// Keeps to the lowest ground while going away from the middle, or toward it if `outward` is -1.
fn follow_valley(heights: [Int], start: Size, steps: Int, outward: F64) -> List<Size> {
  var course: List<Size> = [start]
  for step in 0..steps {
    here = course[step]
    radius = lattice.position(here).length()
    ahead = [0, 1, 2, 3, 4, 5]
      .filter_map(direction => lattice.neighbor(here, direction))
      .filter(next => (lattice.position(next).length() - radius) * outward > 2.0)
    course.push(ahead.min_by(next => heights[next]) else break)
  }

  course
}

pub fn gild_shore(pen: Pen, board: Board) {
  for plot in Developer.all.flat_map(developer => board.shore_of(developer)) {
    ink.stroke(pen, ink.hexagon(plot), "rgb(255 215 70 / 0.5)", 14.0)
    ink.fill(pen, ink.hexagon(plot, inset: -1.5), "#fff3c4")
  }
}
