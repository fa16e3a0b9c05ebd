// The map, on which the player chooses a plot.
import browser
import vectors { vec2 }
import extra/zoomable { Zoom, Zoomable }
import ../land/lattice { map_size }
import ../land/plots
import ../map/frame { Frame }
import ../session
import ./canvases { Canvases }
import ./footer
import ./plot_card
import ./takings { Takings }

// The page scrolls to leave this many pixels above and below the chosen plot.
const breathing_room = 14.0

var hovered: Size? = none
var zoom = Zoom()

// This stands in until the map has been measured.
var map_frame = Frame { width: map_size, buttons: vec2(0.0, 0.0) }

// Labels that have been enlarged for a small map take less of it as it's zoomed.
live zoomed_frame = Frame { ..@map_frame, width: @map_frame.width * @zoom.scale }

fn measure(map: HTMLElement) {
  ResizeObserver(_ => {
    button = map.query_selector("button") else return
    (whole, first) = (map.get_bounding_client_rect(), button.get_bounding_client_rect())
    buttons = vec2(whole.right - first.left, whole.bottom - first.top)
    @map_frame = Frame { width: whole.width, buttons }
  }).observe(map)
}

// How far down the page has to scroll to show the chosen plot, which is less than zero for up. In a
// small window, the plot's card or the desk's footer hides the bottom of the map.
fn distance_to_selection() -> F64? {
  (top, bottom) = @map_frame.span_of(@zoom, try session.selected)
  map = document.element(".map").get_bounding_client_rect()
  card = document.element(".plot-card").get_bounding_client_rect()
  bar = document.element(".desk > footer").get_bounding_client_rect()
  cover = [card, bar].first_where(it => it.left < map.right)
  floor = cover?.top else F64(window.inner_height)
  min(map.top + top - breathing_room, max(0.0, map.top + bottom + breathing_room - floor))
}

action show_selection() {
  restart if running

  plot = session.selected else return
  @zoom = @map_frame.showing(@zoom, plot)
  await next_draw()
  if distance_to_selection() is some(distance) { window.scroll_by(0.0, distance) }
}

task follow_selection {
  restart on session.selected

  show_selection()
}

// The card can grow over the plot, or be pushed over it by a warning. This never scrolls up, since
// the player may have gone down the page to the forecast or the bank.
task keep_clear_of_card {
  restart on plot_card.card_height, footer.footer_height, @map_frame

  await next_draw()
  if distance_to_selection() is some(distance) and distance > 0.0 {
    window.scroll_by(0.0, distance)
  }
}

fn plot_under(event: PointerEvent) -> Size? {
  plots.at(vec2(event.x / event.width - 0.5, event.y / event.height - 0.5) * map_size)
}

pub view CraterMap() {
  <div class="map-room">
    <Zoomable
      label="Map of the crater"
      zoom={edit @zoom}
      most={4.0}
      class="map"
      on.mount={measure(element)}
    >
      <div
        class="layers"
        class.over-plot={@hovered is not none}
        tabindex="0"
        role="button"
        aria-label="Plots. Choose one with the arrow keys."
        on.click={session.select(plot_under(event))}
        on.pointermove={@hovered = if event.touch { none } else { plot_under(event) }}
        on.pointerleave={@hovered = none}
        on.keydown={
          match event.key {
            "ArrowLeft" => session.move_selection(vec2(-1.0, 0.0))
            "ArrowRight" => session.move_selection(vec2(1.0, 0.0))
            "ArrowUp" => session.move_selection(vec2(0.0, -1.0))
            "ArrowDown" => session.move_selection(vec2(0.0, 1.0))
            else => return
          }

          // At the crater's edge the choice doesn't change, but it may be out of sight.
          show_selection()
          event.prevent_default()
          event.stop_propagation()
        }
      >
        <Canvases frame={@zoomed_frame} hovered={@hovered}/>
        <Takings/>
      </div>
    </Zoomable>
  </div>
}
