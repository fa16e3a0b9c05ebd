// Names the hollows, and marks the passes and the gaps.
import browser
import ../land/chart { Chart, Gap }
import ../land/drainage { Saddle }
import ../land/lattice
import ../words
import ./ink { Pen }

pub fn draw_hollows(pen: Pen, chart: Chart, levels: [Int]) {
  for saddle in chart.joining_saddles() {
    if not saddle.pass.joins(levels) { draw_pass(pen, chart, saddle, levels) }
  }

  for number, hollow in chart.hollows {
    ink.at(pen, hollow.center, () => {
      halo = "rgb(25 85 125 / 0.55)"
      ink.write(pen, hollow.name, "italic 700 20px {ink.serif}", "#fff", halo, y: -8.0)
      ink.write(pen, words.meters(levels[number]), "600 14px {ink.sans}", "#fff", halo, y: 11.0)
    })
  }
}

// A pass has the surveyor's mark of two facing brackets, or arrows while it's spilling.
fn draw_pass(pen: Pen, chart: Chart, saddle: Saddle, levels: [Int]) {
  spiller = chart.spilling_side(saddle.pass, levels)
  from = spiller else saddle.pass.first
  heading = chart.hollows[saddle.pass.other_side(from)].center - chart.hollows[from].center
  ink.at(pen, lattice.position(saddle.point), () => {
    ink.write(pen, words.meters(saddle.pass.height), "700 14px {ink.sans}", y: 22.0)
    pen.rotate(heading.y.atan2(heading.x))
    mark = Path2D(if spiller is none { "M-8-8Q0-1 8-8M-8 8Q0 1 8 8" } else { spill_arrows })
    ink.stroke(pen, mark, ink.paper, 7.0)
    ink.stroke(pen, mark, if spiller is none { ink.dark } else { "#0b69b7" }, 3.0)
  })
}

const spill_arrows = "M-6-8L2 0-6 8M6-8L14 0 6 8M18-8L26 0 18 8"

// Each puff of a cloud is an x, a y and a radius.
const puffs = [
  (-48.0, 8.0, 27.0), (-24.0, -18.0, 33.0), (16.0, -20.0, 35.0), (48.0, 4.0, 29.0),
  (22.0, 22.0, 29.0), (-16.0, 22.0, 30.0), (0.0, 0.0, 30.0),
]

pub fn draw_cloud(pen: Pen, gap: Gap) {
  ink.at(pen, gap.center, () => {
    for (x, y, radius) in puffs {
      ink.fill(pen, ink.circle(radius, x + 2.0, y + 5.0), "#b9c3cc")
    }

    for (x, y, radius) in puffs { ink.fill(pen, ink.circle(radius, x, y), "#fbfdff") }
  })

  // The words keep to the outer side of the cloud, clear of the plots that it overlaps.
  ink.at(pen, gap.center * 1.03, () => {
    ink.write(pen, gap.name, "italic 700 19px {ink.serif}", y: -10.0)
    ink.write(pen, words.meters_between(gap.lowest, gap.highest), "600 14px {ink.sans}", y: 12.0)
  })
}
