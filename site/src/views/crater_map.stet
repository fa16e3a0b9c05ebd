// The map is a stack of canvases, so that each is painted only when what it shows has changed.
import browser
import vectors { vec2 }
import extra/zoomable { Zoom, Zoomable }
import ../land/lattice { map_size }
import ../land/plots
import ../map/ending
import ../map/flood
import ../map/frame { Frame }
import ../map/ink
import ../map/labels
import ../map/lettering
import ../map/marks { marks_on }
import ../map/property
import ../map/rain
import ../map/terrain
import ../news { Rent }
import ../outlook
import ../rules/sites { sites_after }
import ../session
import ../words { money }
import ./footer
import ./plot_card

const canvas_pixels = 1600

// How long a rent takes to float up and fade.
const float_time = 2400ms

// The page scrolls to leave this many pixels above and below the chosen plot.
const breathing_room = 14.0

var hovered: Size? = none
var zoom = Zoom()

// A browser that resets its graphics gives the canvases back blank, one at a time. This counts how
// often that has happened to each, so that it's painted again.
data Wipes { ground: Int = 0, water: Int = 0, property: Int = 0, pointer: Int = 0 }

var wipes = Wipes {}

// This stands in until the map has been measured.
var map_frame = Frame { width: map_size, buttons: vec2(0.0, 0.0) }

live outlet = session.game.revealed_outlet()
live rainfall = session.storm?.rainfall else session.game.board.rainfall

// The plots and the labels follow the forecast while one is showing.
live labeled_rainfall = if outlook.years_ahead > 0 { outlook.rainfall } else { @rainfall }
live labeled_levels = session.game.board.chart.levels_after(@labeled_rainfall)

// Labels that have been enlarged for a small map take less of it as it's zoomed.
live zoomed_frame = Frame { ..@map_frame, width: @map_frame.width * @zoom.scale }
live map_labels = lettering.lay_out(session.game, @labeled_levels, @zoomed_frame)

task paint_ground {
  restart on session.game.crater_number, @wipes.ground

  await next_draw()
  pen = ink.fresh_pen(document.element("canvas#ground")) else return
  terrain.draw(pen, session.drainage.heights)
}

task paint_water {
  restart on session.game.crater_number, @rainfall, outlook.rainfall, @outlet, @wipes.water

  await next_draw()
  pen = ink.fresh_pen(document.element("canvas#water")) else return
  chart = session.game.board.chart
  if outlook.years_ahead > 0 {
    flood.draw_forecast(pen, session.drainage, chart.levels_after(outlook.rainfall))
  }

  if @outlet is some(outlet) { ending.draw_river(pen, session.drainage.heights, outlet) }
  flood.draw(pen, session.drainage, chart.levels_after(@rainfall))
}

task paint_property {
  restart on session.game, @labeled_rainfall, @wipes.property

  await next_draw()
  pen = ink.fresh_pen(document.element("canvas#property")) else return
  board = session.game.board
  if @outlet is none {
    for gap in board.chart.gaps { labels.draw_cloud(pen, gap) }
  } else {
    ending.gild_shore(pen, board)
  }

  property.draw(pen, board, sites_after(board.chart.value, @labeled_rainfall))
  for mark in marks_on(board.chart.value, @labeled_levels) { labels.draw_pass(pen, mark) }
}

task paint_pointer {
  restart on session.game, session.selected, session.storm, @hovered, @map_labels, @wipes.pointer

  await next_draw()
  pen = ink.fresh_pen(document.element("canvas#pointer")) else return
  if session.selected is some(plot) { property.draw_selection(pen, plot) }
  property.draw_lots(pen, session.game.board)
  if @hovered is some(plot) { property.draw_hover(pen, plot) }
  labels.write_all(pen, @map_labels)
  if session.storm is some(storm) and not window.match_media("(prefers-reduced-motion)").matches {
    rain.draw(pen, storm.rain, storm.progress)
  }

  if @hovered is some(plot) {
    labels.write(pen, lettering.hover_tag(session.game.board, plot, @zoomed_frame))
  }
}

fn measure(map: HTMLElement) {
  ResizeObserver(_ => {
    button = map.query_selector("button") else return
    (whole, first) = (map.get_bounding_client_rect(), button.get_bounding_client_rect())
    buttons = vec2(whole.right - first.left, whole.bottom - first.top)
    @map_frame = Frame { width: whole.width, buttons }
  }).observe(map)
}

// How far down the page has to scroll to show the chosen plot, which is less than zero for up. In a
// small window, the plot's card or the desk's footer hides the bottom of the map.
fn distance_to_selection() -> F64? {
  (top, bottom) = @map_frame.span_of(@zoom, try session.selected)
  map = document.element(".map").get_bounding_client_rect()
  card = document.element(".plot-card").get_bounding_client_rect()
  bar = document.element(".desk > footer").get_bounding_client_rect()
  cover = [card, bar].first_where(it => it.left < map.right)
  floor = cover?.top else F64(window.inner_height)
  min(map.top + top - breathing_room, max(0.0, map.top + bottom + breathing_room - floor))
}

action show_selection() {
  restart if running

  plot = session.selected else return
  @zoom = @map_frame.showing(@zoom, plot)
  await next_draw()
  if distance_to_selection() is some(distance) { window.scroll_by(0.0, distance) }
}

task follow_selection {
  restart on session.selected

  show_selection()
}

// The card can grow over the plot, or be pushed over it by a warning. This never scrolls up, since
// the player may have gone down the page to the forecast or the bank.
task keep_clear_of_card {
  restart on plot_card.card_height, footer.footer_height, @map_frame

  await next_draw()
  if distance_to_selection() is some(distance) and distance > 0.0 {
    window.scroll_by(0.0, distance)
  }
}

fn plot_under(event: PointerEvent) -> Size? {
  plots.at(vec2(event.x / event.width - 0.5, event.y / event.height - 0.5) * map_size)
}

pub view CraterMap() {
  <div class="map-room">
    <Zoomable
      label="Map of the crater"
      zoom={edit @zoom}
      most={4.0}
      class="map"
      on.mount={measure(element)}
    >
      <div
        class="layers"
        class.over-plot={@hovered is not none}
        tabindex="0"
        role="button"
        aria-label="Plots. Choose one with the arrow keys."
        on.click={session.select(plot_under(event))}
        on.pointermove={@hovered = if event.touch { none } else { plot_under(event) }}
        on.pointerleave={@hovered = none}
        on.keydown={
          match event.key {
            "ArrowLeft" => session.move_selection(vec2(-1.0, 0.0))
            "ArrowRight" => session.move_selection(vec2(1.0, 0.0))
            "ArrowUp" => session.move_selection(vec2(0.0, -1.0))
            "ArrowDown" => session.move_selection(vec2(0.0, 1.0))
            else => return
          }

          // At the crater's edge the choice doesn't change, but it may be out of sight.
          show_selection()
          event.prevent_default()
          event.stop_propagation()
        }
      >
        <Layer id="ground" wipes_so_far={edit @wipes.ground}/>
        <Layer id="water" wipes_so_far={edit @wipes.water}/>
        <Layer id="property" wipes_so_far={edit @wipes.property}/>
        <Layer id="pointer" wipes_so_far={edit @wipes.pointer}/>
        <Takings/>
      </div>
    </Zoomable>
  </div>
}

view Layer(id: HtmlName, edit wipes_so_far: Int) {
  <canvas
    id={id}
    width={canvas_pixels}
    height={canvas_pixels}
    on.mount={element.on_contextrestored(_ => @wipes_so_far += 1)}
  ></canvas>
}

// Counts the rain as it falls, and then floats each rent that it paid up from its plot.
view Takings() {
  if session.storm is not none {
    <span class="gauge">"{@rainfall - session.game.board.rainfall} cm"</span>
  } else if session.news is some(news) {
    <Payouts rents={news.rents}/>
  }
}

view Payouts(rents: [Rent]) {
  var has_faded = false

  task fade {
    await sleep(float_time)
    @has_faded = true
  }

  if not @has_faded {
    for rent in rents {
      center = plots.all[rent.plot].center * (100.0 / map_size)
      <span
        class="payout"
        style.left="{50.0 + center.x}%"
        style.top="{48.0 + center.y}%"
        style.animation-duration="{float_time.ms()}ms"
      >
        "+{money(rent.amount)}"
      </span>
    }
  }
}
