// Draws the plots, their owners and their buildings.
import browser
import ../colors { color_of, initial_of }
import ../land/plots
import ../rules/board { Board }
import ../rules/ledger { Deed }
import ../rules/sites { Site }
import ../sprites { Shape }
import ./ink { Pen }

// `sites` may be those of a forecast, and not the board's own.
pub fn draw(pen: Pen, board: Board, sites: [Site]) {
  for plot, site in sites {
    if site.zone != :flooded {
      draw_land(pen, plot, site, board.ledger.building(plot) is none)
    }
  }

  for plot, deed in board.ledger.deeds {
    if sites[plot].zone == :flooded {
      draw_wreck(pen, plot, deed)
    } else {
      draw_deed(pen, plot, deed)
    }
  }
}

fn draw_land(pen: Pen, plot: Size, site: Site, is_vacant: Bool) {
  ink.stroke(pen, ink.hexagon(plot), "rgb(255 255 255 / 0.3)", 1.0)
  if site.zone == :waterfront {
    ink.fill(pen, ink.hexagon(plot, inset: 2.0), "rgb(255 218 90 / 0.52)")
    ink.stroke(pen, ink.hexagon(plot, inset: 2.0), "#fff6cf", 1.8)
  }

  if is_vacant {
    ink.at(pen, plots.all[plot].center, () => draw_sprite(pen, sprites.of_feature(site.feature)))
  }
}

fn draw_deed(pen: Pen, plot: Size, deed: Deed) {
  color = color_of(deed.owner)
  ink.fill(pen, ink.hexagon(plot, inset: 3.0), "{color}70")
  ink.stroke(pen, ink.hexagon(plot, inset: 3.0), color, 4.0)
  ink.at(pen, plots.all[plot].center, () => {
    if deed.building is some(building) { draw_sprite(pen, sprites.of_building(building)) }
    ink.fill(pen, ink.circle(7.5, y: 21.0), color)
    ink.write(pen, initial_of(deed.owner), "700 11px {ink.sans}", "#fff", halo: color, y: 21.5)
  })
}

// A flooded plot keeps its owner, and its building shows faintly through the water.
fn draw_wreck(pen: Pen, plot: Size, deed: Deed) {
  ink.stroke(pen, ink.hexagon(plot, inset: 4.0), "{color_of(deed.owner)}66", 2.0, [2.0, 5.0])
  building = deed.building else return
  ink.at(pen, plots.all[plot].center, () => {
    pen.global_alpha = 0.25
    pen.rotate(0.25)
    draw_sprite(pen, sprites.of_building(building))
  })
}

fn draw_sprite(pen: Pen, shapes: [Shape]) {
  for shape in shapes {
    path = Path2D(shape.path)
    ink.fill(pen, path, shape.fill)
    ink.stroke(pen, path, shape.stroke, 1.2)
  }
}

pub fn draw_lots(pen: Pen, board: Board) {
  for lot in board.lots {
    ink.stroke(pen, ink.hexagon(lot.plot), ink.paper, 6.0)
    ink.stroke(pen, ink.hexagon(lot.plot), color_of(lot.caller), 3.0, [5.0, 6.0])
  }
}

pub fn draw_selection(pen: Pen, plot: Size) {
  ink.stroke(pen, ink.hexagon(plot, inset: -2.0), ink.paper, 8.0)
  ink.stroke(pen, ink.hexagon(plot, inset: -2.0), ink.dark, 4.0)
}

pub fn draw_hover(pen: Pen, plot: Size) { ink.stroke(pen, ink.hexagon(plot), ink.dark, 2.0) }
