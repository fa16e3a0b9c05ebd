// The map is a stack of canvases, so that each is painted only when what it shows has changed.
import browser
import ../map/clouds
import ../map/ending
import ../map/flood
import ../map/frame { Frame }
import ../map/ink { Pen }
import ../map/label_drawing
import ../map/label_layout { Label }
import ../map/marks { marks_on }
import ../map/property
import ../map/rain
import ../map/terrain
import ../outlook
import ../rules/sites { sites_after }
import ../session

const canvas_pixels = 1600

live outlet = session.game.revealed_outlet()
live rainfall = session.storm?.rainfall else session.game.board.rainfall

// The plots and the labels follow the forecast while one is showing.
live labeled_rainfall = if outlook.years_ahead > 0 { outlook.rainfall } else { @rainfall }
live labeled_levels = session.game.board.chart.levels_after(@labeled_rainfall)

// `frame` is one that the whole map fills, at its present zoom.
pub view Canvases(frame: Frame, hovered: Size?) {
  live map_labels = label_layout.lay_out(session.game, @labeled_levels, frame)

  <Canvas
    id="ground"
    shows={session.game.crater_number}
    on.paint={terrain.draw(value, session.drainage.heights)}
  />
  <Canvas
    id="water"
    shows={(session.game.crater_number, @rainfall, outlook.rainfall, @outlet)}
    on.paint={paint_water(value)}
  />
  <Canvas id="property" shows={(session.game, @labeled_rainfall)} on.paint={paint_property(value)}/>
  <Canvas
    id="overlay"
    shows={(session.game, session.selected, session.storm, hovered, @map_labels)}
    on.paint={paint_overlay(value, @map_labels, hovered, frame)}
  />
}

// This asks to be painted afresh whenever `shows` changes. It also asks when a browser that has
// reset its graphics gives it back blank, which happens to one canvas at a time.
view Canvas<T: Equal + Copy>(id: HtmlName, shows: T, on.paint: Pen) {
  var canvas: HTMLCanvasElement? = none
  var wipes = 0

  task paint {
    restart on shows, @canvas, @wipes

    await next_draw()
    on.paint(ink.fresh_pen(@canvas else return) else return)
  }

  fn attach(element: HTMLCanvasElement) {
    @canvas = element
    element.on_contextrestored(_ => @wipes += 1)
  }

  <canvas id={id} width={canvas_pixels} height={canvas_pixels} on.mount={attach(element)}></canvas>
}

fn paint_water(pen: Pen) {
  chart = session.game.board.chart
  if outlook.years_ahead > 0 {
    flood.draw_forecast(pen, session.drainage, chart.levels_after(outlook.rainfall))
  }

  if @outlet is some(outlet) { ending.draw_river(pen, session.drainage.heights, outlet) }
  flood.draw(pen, session.drainage, chart.levels_after(@rainfall))
}

fn paint_property(pen: Pen) {
  board = session.game.board
  if @outlet is none {
    for gap in board.chart.gaps { clouds.draw(pen, gap) }
  } else {
    ending.gild_shore(pen, board)
  }

  property.draw(pen, board, sites_after(board.chart.value, @labeled_rainfall))
  for mark in marks_on(board.chart.value, @labeled_levels) { marks.draw(pen, mark) }
}

// Whatever has to be seen over the plots: their outlines, then the labels, the rain, and the tag of
// the plot that's under the pointer.
fn paint_overlay(pen: Pen, map_labels: [Label], hovered: Size?, frame: Frame) {
  if session.selected is some(plot) { property.draw_selection(pen, plot) }
  property.draw_lots(pen, session.game.board)
  if hovered is some(plot) { property.draw_hover(pen, plot) }
  label_drawing.write_all(pen, map_labels)
  if session.storm is some(storm) and not window.match_media("(prefers-reduced-motion)").matches {
    rain.draw(pen, storm.rain, storm.progress)
  }

  if hovered is some(plot) {
    label_drawing.write(pen, label_layout.hover_tag(session.game.board, plot, frame))
  }
}
