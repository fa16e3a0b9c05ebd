// Small drawing helpers, which all work in the map's units.
import browser
import math { tau }
import ../land/lattice { Position, map_size }
import ../land/plots
import ./contours { Ring }

pub type Pen = CanvasRenderingContext2D

pub const dark = "#2b2a26"
pub const paper = "#fffaf0"
pub const cloud_white = "#fbfdff"
pub const serif = `"Iowan Old Style", "Palatino Linotype", Palatino, Georgia, serif`
pub const sans = `system-ui, "Helvetica Neue", Arial, sans-serif`

// Wipes a canvas, and returns a pen whose (0, 0) is its middle.
pub fn fresh_pen(canvas: HTMLCanvasElement) -> Pen? {
  pen = try canvas.get_context("2d")
  width = F64(canvas.width)
  pen.set_transform(width / map_size, 0, 0, width / map_size, width / 2.0, width / 2.0)
  pen.clear_rect(-map_size, -map_size, 2.0 * map_size, 2.0 * map_size)
  pen.line_join = :round
  pen.line_cap = :round
  pen.text_align = :center
  pen.text_baseline = :middle
  pen
}

// Draws with (0, 0) moved to a position, and then puts the pen back as it was.
pub fn at(pen: Pen, position: Position, draw: fn()) {
  pen.save()
  pen.translate(position.x, position.y)
  draw()
  pen.restore()
}

pub fn fill(pen: Pen, path: Path2D, color: Str) {
  pen.fill_style = color
  pen.fill(path, :evenodd)
}

pub fn stroke(pen: Pen, path: Path2D, color: Str, width: F64, dashes: [F64] = []) {
  pen.stroke_style = color
  pen.line_width = width
  pen.set_line_dash(dashes)
  pen.stroke(path)
  pen.set_line_dash([])
}

// Writes at (0, 0), with a halo that keeps the words clear of whatever is under them.
pub fn write(
  pen: Pen,
  text: Str,
  font: Str,
  color: Str = dark,
  halo: Str = paper,
  y: F64 = 0.0,
  widest: F64 = map_size,
) {
  pen.font = font
  pen.line_width = 4
  pen.stroke_style = halo
  pen.stroke_text(text, 0, y, widest)
  pen.fill_style = color
  pen.fill_text(text, 0, y, widest)
}

pub fn circle(radius: F64, x: F64 = 0.0, y: F64 = 0.0) -> Path2D {
  path = Path2D()
  path.arc(x, y, radius, 0, tau)
  path
}

// A plot's outline, drawn `inset` inside its true edge.
pub fn hexagon(plot: Size, inset: F64 = 0.0) -> Path2D {
  path = Path2D()
  radius = (plots.width / 2.0 - inset) / 0.75.sqrt()
  for corner in 0..6 {
    spot = plots.all[plot].center + lattice.toward(F64(corner) / 6.0, radius)
    path.line_to(spot.x, spot.y)
  }

  path.close_path()
  path
}

// Joins the rings into one shape, with their corners rounded off.
pub fn outline(rings: [Ring]) -> Path2D {
  path = Path2D()
  for ring in rings {
    start = ring[ring.size - 1].mix(ring[0], 0.5)
    path.move_to(start.x, start.y)
    for i, corner in ring {
      end = corner.mix(ring[(i + 1) % ring.size], 0.5)
      path.quadratic_curve_to(corner.x, corner.y, end.x, end.y)
    }
  }

  path
}
