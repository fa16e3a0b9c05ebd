// Upright rectangles, in the map's units.
import vectors { vec2 }
import ../land/lattice { Position, map_size }
import ../land/plots

// `reach` is half of the width, and half of the height.
pub data Area { center: Position, reach: Position }

pub const whole_map = Area { center: vec2(0.0, 0.0), reach: vec2(0.5, 0.5) * map_size }

pub fn Area.of_plot(plot: Size) -> Area {
  Area { center: plots.all[plot].center, reach: vec2(0.5, 0.5 / 0.75.sqrt()) * plots.width }
}

pub fn Area.grown(self, margin: F64) -> Area {
  Area { center: @center, reach: @reach + vec2(margin, margin) }
}

// The size of the part that the two have in common.
pub fn Area.overlap(self, other: Area) -> F64 {
  (low, high) = (@center - @reach, @center + @reach)
  (other_low, other_high) = (other.center - other.reach, other.center + other.reach)
  width = min(high.x, other_high.x) - max(low.x, other_low.x)
  height = min(high.y, other_high.y) - max(low.y, other_low.y)
  max(0.0, width) * max(0.0, height)
}

// Moves it no further than it has to, so one that's already inside stays just as it is.
pub fn Area.moved_inside(self, outer: Area) -> Area {
  play = outer.reach - @reach
  (low, high) = (outer.center - play, outer.center + play)
  center = vec2(max(low.x, min(@center.x, high.x)), max(low.y, min(@center.y, high.y)))
  Area { center, reach: @reach }
}
