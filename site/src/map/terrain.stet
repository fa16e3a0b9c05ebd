// Draws the ground as a stack of tinted layers, one for each contour, lit from the northwest.
import browser
import vectors { vec2 }
import ../land/lattice { map_size }
import ./contours { Ring, rings_above }
import ./ink { Pen }

const contour_interval = 50
const highest_contour = 1400

// Every fifth contour is drawn heavier, and labeled.
const index_interval = 250

pub fn draw(pen: Pen, heights: [Int]) {
  pen.fill_style = tint(0)
  pen.fill_rect(-map_size, -map_size, 2.0 * map_size, 2.0 * map_size)
  for height in contour_interval..=highest_contour by contour_interval {
    layer = ink.outline(rings_above(heights, height))
    ink.at(pen, vec2(4.0, 5.0), () => ink.fill(pen, layer, "rgb(60 45 30 / 0.08)"))
    ink.at(pen, vec2(1.6, 2.0), () => ink.fill(pen, layer, "rgb(60 45 30 / 0.14)"))
    ink.at(pen, vec2(-1.2, -1.5), () => ink.fill(pen, layer, "rgb(255 252 235 / 0.5)"))
    ink.fill(pen, layer, tint(height))
    ink.stroke(
      pen,
      layer,
      "rgb(105 75 45 / 0.55)",
      if height % index_interval == 0 { 1.7 } else { 0.6 },
    )
  }

  for height in index_interval..=highest_contour by index_interval {
    for ring in rings_above(heights, height) { label(pen, ring, height) }
  }
}

// Writes a contour's height along it every so often, and never upside down.
fn label(pen: Pen, ring: Ring, height: Int) {
  for i in 30..ring.size - 4 by 170 {
    along = ring[i + 3] - ring[i - 3]
    ink.at(pen, ring[i], () => {
      pen.rotate((along.y * along.x.sign()).atan2(along.x.abs()))
      ink.write(pen, "{height / 10}", "italic 700 15px {ink.serif}", "#694b2d", tint(height))
    })
  }
}

// Green in the hollows, straw around the final shore, and red rock along the rim.
fn tint(height: Int) -> Text {
  if height <= 750 {
    share = max(0.0, F64(height - 300) / 450.0)
    return "hsl({115.0 - 65.0 * share} {24.0 + 32.0 * share}% {58.0 + 23.0 * share}%)"
  }

  share = min(1.0, F64(height - 750) / 400.0)
  "hsl({46.0 - 32.0 * share} {56.0 - 20.0 * share}% {81.0 - 22.0 * share}%)"
}
