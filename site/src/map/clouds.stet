// Draws the clouds that hide the gaps in the rim.
import ../land/chart { Gap }
import ./ink { Pen }

// Each puff of a cloud is an x, a y and a radius.
const puffs = [
  (-48.0, 8.0, 27.0), (-24.0, -18.0, 33.0), (16.0, -20.0, 35.0), (48.0, 4.0, 29.0),
  (22.0, 22.0, 29.0), (-16.0, 22.0, 30.0), (0.0, 0.0, 30.0),
]

pub fn draw(pen: Pen, gap: Gap) {
  ink.at(pen, gap.center, () => {
    for (x, y, radius) in puffs {
      ink.fill(pen, ink.circle(radius, x + 2.0, y + 5.0), "#b9c3cc")
    }

    for (x, y, radius) in puffs { ink.fill(pen, ink.circle(radius, x, y), ink.cloud_white) }
  })
}
