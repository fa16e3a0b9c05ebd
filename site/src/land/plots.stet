// The crater is divided into hexagonal plots, which are the same in every game. Each is known by
// its position in `all`.
import ./lattice { Position }

const steps_apart = 6
const furthest = 385.0
const furthest_row = 8

// The distance between the middles of two neighbors.
pub const width = lattice.spacing * F64(steps_apart)

pub data Plot {
  name: Text,
  // The point in the middle of the plot, where its height is measured.
  stake: Size,
  center: Position,
  neighbors: List<Size> = [],
}

pub const all: List<Plot> = lay_out()

fn lay_out() -> List<Plot> {
  var plots = List<Plot>()
  for row in -furthest_row..=furthest_row { plots.append(row_of_plots(row)) }
  for plot in 0..plots.size {
    for other in 0..plots.size {
      distance = (plots[plot].center - plots[other].center).length()
      if distance.is_near(width, 0.01) { plots[plot].neighbors.push(other) }
    }
  }

  plots
}

// Rows are lettered from the north, and their plots are numbered from the west.
fn row_of_plots(row: Int) -> List<Plot> {
  letter = Char("ABCDEFGHJKLMNPQRS"[row + furthest_row])
  var plots = List<Plot>()
  for east in -2 * furthest_row..=2 * furthest_row {
    stake = lattice.point_at(east * steps_apart, row * steps_apart) else continue
    center = lattice.position(stake)
    if center.length() > furthest { continue }
    plots.push(Plot { name: "{letter}{plots.size + 1}", stake, center })
  }

  plots
}

// The numbers of the plots that pass a test.
pub fn matching(is_wanted: fn(Size) -> Bool) -> List<Size> {
  claim every plot in result { plot < all.size and is_wanted(plot) }

  var found = List<Size>()
  for plot in 0..all.size {
    if is_wanted(plot) { found.push(plot) }
  }

  found
}

pub fn at(position: Position) -> Size? {
  matching(plot => (all[plot].center - position).length() < width * 0.58)
    .min_by(plot => (all[plot].center - position).length())
}

// How many plots apart two are, as the crow flies.
pub fn distance(from: Size, to: Size) -> Size {
  ((all[from].center - all[to].center).length() / width).round().to_int_clamped(0, all.size)
}

// The neighbor that lies in a direction, or the same plot at the crater's edge. No plot is due
// north or south of its neighbor, so a tie goes left and right by turns.
pub fn next_toward(plot: Size, direction: Position) -> Size {
  center = all[plot].center
  ahead = all[plot].neighbors.filter(it => (all[it].center - center).dot(direction) > 0.8 * width)
  is_staggered = (center.x / width).floor_mod(1.0).is_near(0.5, 0.1)
  (if is_staggered { ahead.last() } else { ahead.first() }) else plot
}

pub fn named(name: Str) -> Size? { all.find_where(plot => plot.name == name) }

test "each plot is found by its name, and by any spot inside it" {
  for number, plot in all {
    expect named(plot.name) == number
    for corner in 0..6 {
      expect at(plot.center + lattice.toward(F64(corner) / 6.0, width * 0.56)) == number
    }
  }

  expect at(lattice.toward(0.0, 480.0)) is none
}

test "the middle plot has six neighbors" {
  middle = all[all.size / 2]
  expect middle.name == "J8"
  expect middle.neighbors.map(it => all[it].name) == ["H7", "H8", "J7", "J9", "K7", "K8"]
}

// The claims about a haul's price take this distance as given.
test "a distance is the nearest whole number of plots, and is 1 just for neighbors" {
  for from, start in all {
    for to, end in all {
      apart = (end.center - start.center).length()
      expect (F64(distance(from, to)) * 54.0).is_near(apart, 27.0)
      expect (distance(from, to) == 1) == start.neighbors.has(to)
    }
  }
}
