// Draws the water.
import browser
import ../land/drainage { Drainage }
import ./contours { Ring, rings_above }
import ./ink { Pen }

// The color of water that's more than so many decimeters deep.
const depth_colors = [
  (0, "#86cfd6"), (25, "#62bacd"), (70, "#47a2c0"), (150, "#3388b0"), (260, "#286f9c"),
  (400, "#205a86"),
]

// How far each point is below the level of its hollow.
fn depths(drainage: Drainage, levels: [Int]) -> List<Int> {
  // The land outside the rim comes last, and holds no water.
  surfaces = levels + [0]
  (heights, hollow_of) = (drainage.heights[..], drainage.hollow_of[..])
  List.filled_by(heights.size, point => surfaces[hollow_of[point]] - heights[point])
}

pub fn draw(pen: Pen, drainage: Drainage, levels: [Int]) {
  field = depths(drainage, levels)
  for (depth, color) in depth_colors {
    band = ink.outline(rings_above(field, depth))
    if depth == 0 { ink.stroke(pen, band, "#f4fbf3", 5.0) }
    ink.fill(pen, band, color)
  }
}

// A forecast's water is see-through, with a dashed shore, so that it isn't taken for the real
// thing.
pub fn draw_forecast(pen: Pen, drainage: Drainage, levels: [Int]) {
  shore = ink.outline(rings_above(depths(drainage, levels), 0))
  ink.fill(pen, shore, "rgb(95 180 225 / 0.62)")
  ink.stroke(pen, shore, "#0b5a9c", 2.2, [7.0, 6.0])
}
