// Writes the labels, and marks the passes and the gaps.
import browser
import ../land/chart { Chart, Gap }
import ../land/drainage { Saddle }
import ../land/lattice
import ./ink { Pen }
import ./lettering { Label }

pub fn write(pen: Pen, labels: [Label]) {
  for Label { kind, text, size, center } in labels {
    (name, figure) = ("italic 700 {size}px {ink.serif}", "700 {size}px {ink.sans}")
    ink.at(pen, center, () => match kind {
      :hollow_name => ink.write(pen, text, name, "#fff", water_halo)
      :lake_level => ink.write(pen, text, figure, "#fff", water_halo)
      :gap_name => ink.write(pen, text, name)
      :pass_height | :gap_range => ink.write(pen, text, figure)
      :tag(color) => ink.tag(pen, text, color)
    })
  }
}

const water_halo = "rgb(25 85 125 / 0.55)"

pub fn draw_passes(pen: Pen, chart: Chart, levels: [Int]) {
  for saddle in chart.joining_saddles() {
    if not saddle.pass.joins(levels) { draw_pass(pen, chart, saddle, levels) }
  }
}

// A pass has the surveyor's mark of two facing brackets, or arrows while it's spilling.
fn draw_pass(pen: Pen, chart: Chart, saddle: Saddle, levels: [Int]) {
  spiller = chart.spilling_side(saddle.pass, levels)
  from = spiller else saddle.pass.first
  heading = chart.hollows[saddle.pass.other_side(from)].center - chart.hollows[from].center
  ink.at(pen, lattice.position(saddle.point), () => {
    pen.rotate(heading.y.atan2(heading.x))
    mark = Path2D(if spiller is none { "M-8-8Q0-1 8-8M-8 8Q0 1 8 8" } else { spill_arrows })
    ink.stroke(pen, mark, ink.paper, 7.0)
    ink.stroke(pen, mark, if spiller is none { ink.dark } else { "#0b69b7" }, 3.0)
  })
}

const spill_arrows = "M-6-8L2 0-6 8M6-8L14 0 6 8M18-8L26 0 18 8"

// Each puff of a cloud is an x, a y and a radius.
const puffs = [
  (-48.0, 8.0, 27.0), (-24.0, -18.0, 33.0), (16.0, -20.0, 35.0), (48.0, 4.0, 29.0),
  (22.0, 22.0, 29.0), (-16.0, 22.0, 30.0), (0.0, 0.0, 30.0),
]

pub fn draw_cloud(pen: Pen, gap: Gap) {
  ink.at(pen, gap.center, () => {
    for (x, y, radius) in puffs {
      ink.fill(pen, ink.circle(radius, x + 2.0, y + 5.0), "#b9c3cc")
    }

    for (x, y, radius) in puffs { ink.fill(pen, ink.circle(radius, x, y), "#fbfdff") }
  })
}
