// The marks at the passes that are still between two lakes.
import browser
import vectors { vec2 }
import ../land/chart { Chart }
import ../land/lattice { Position }
import ./area { Area }
import ./ink { Pen }

// `heading` has a length of 1, and points over the pass, the way that any water is spilling.
pub data Mark { center: Position, heading: Position, is_spilling: Bool, height: Int }

pub fn marks_on(chart: Chart, levels: [Int]) -> List<Mark> {
  chart.joining_saddles().filter(it => not it.pass.joins(levels)).map(saddle => {
    spiller = chart.spilling_side(saddle.pass, levels)
    from = spiller else saddle.pass.first
    across = chart.hollows[saddle.pass.other_side(from)].center - chart.hollows[from].center
    Mark {
      center: lattice.position(saddle.point),
      heading: across.normalize_or_zero(),
      is_spilling: spiller is not none,
      height: saddle.pass.height,
    }
  })
}

// The surveyor's two facing brackets, or arrows while it's spilling, as drawn for a heading of
// east.
fn Mark.path(self) -> Text {
  if @is_spilling {
    "M-6-8L2 0-6 8M6-8L14 0 6 8M18-8L26 0 18 8"
  } else {
    "M-8-8Q0-1 8-8M-8 8Q0 1 8 8"
  }
}

// This holds the path at any heading.
pub fn Mark.area(self) -> Area {
  (ahead, reach) = if @is_spilling { (8.0, 20.0) } else { (0.0, 13.0) }
  Area { center: @center + @heading * ahead, reach: vec2(reach, reach) }
}

pub fn draw(pen: Pen, mark: Mark) {
  ink.at(pen, mark.center, () => {
    pen.rotate(mark.heading.y.atan2(mark.heading.x))
    path = Path2D(mark.path())
    ink.stroke(pen, path, ink.paper, 7.0)
    ink.stroke(pen, path, if mark.is_spilling { "#0b69b7" } else { ink.dark }, 3.0)
  })
}
