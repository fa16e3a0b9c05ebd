// Scrolls the page to keep the chosen plot in sight.
import browser
import ../session
import ./covers
import ./viewport

// The page scrolls to leave this many pixels above and below the chosen plot.
const breathing_room = 14.0

// How far down the page has to scroll to show the chosen plot, which is less than zero for up.
fn distance_to_selection() -> F64? {
  (top, bottom) = viewport.span_of(try session.selected)
  map = viewport.bounds()
  floor = covers.floor_under(map)
  min(map.top + top - breathing_room, max(0.0, map.top + bottom + breathing_room - floor))
}

// Pans the map to the chosen plot, and then scrolls the page to it.
pub action show_selection() {
  restart if running

  plot = session.selected else return
  viewport.pan_to(plot)
  await next_draw()
  if distance_to_selection() is some(distance) { window.scroll_by(0.0, distance) }
}

task follow_selection {
  restart on session.selected

  show_selection()
}

// The card can grow over the plot, or be pushed over it by a warning. This never scrolls up, since
// the player may have gone down the page to the forecast or the bank.
task keep_clear_of_card {
  restart on covers.heights, viewport.map_frame

  await next_draw()
  if distance_to_selection() is some(distance) and distance > 0.0 {
    window.scroll_by(0.0, distance)
  }
}
