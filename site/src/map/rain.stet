// Draws a passing storm.
import browser
import math { pi }
import random
import ../land/lattice { map_size }
import ./ink { Pen }

// `progress` runs from 0 to 1, and a wetter year has more streaks.
pub fn draw(pen: Pen, centimeters: Int, progress: F64) {
  strength = min(1.0, 2.5 * (progress * pi).sin())
  pen.fill_style = "rgb(25 45 75 / {(0.25 * strength).to_fixed(3)})"
  pen.fill_rect(-map_size, -map_size, 2.0 * map_size, 2.0 * map_size)

  // Each frame draws the same drops, a little further down.
  var rng = random.new(centimeters)
  streaks = Path2D()
  for _ in 0..centimeters * 4 {
    y = ((rng.float() + progress * (1.6 + rng.float())).floor_mod(1.0) - 0.5) * map_size
    x = (rng.float() - 0.5) * 1.25 * map_size - y / 4.0
    streaks.move_to(x, y)
    streaks.line_to(x - 7.0, y + 28.0)
  }

  ink.stroke(pen, streaks, "rgb(240 248 255 / {(0.6 * strength).to_fixed(3)})", 1.5)
}
