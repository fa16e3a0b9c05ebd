// The square frame that the map is seen through.
import vectors { vec2 }
import extra/zoomable/zoom { Zoom }
import ../land/lattice { Position, map_size }
import ../land/plots
import ./area { Area, whole_map }

// A pan leaves this much room around a plot, for its ring and its tag.
const margin = 20.0

// These are in pixels. `buttons` is the size of the corner that the zoom buttons take up, at the
// bottom right.
pub data Frame { width: F64, buttons: Position }

// The part of the map that's in the frame.
fn in_view(zoomed: Zoom) -> Area {
  center = vec2(zoomed.x - 0.5, zoomed.y - 0.5) * map_size
  Area { center, reach: whole_map.reach / zoomed.scale }
}

// What the zoom buttons hide, when this is in the frame.
pub fn Frame.under_buttons(self, seen: Area) -> Area {
  reach = @buttons * (seen.reach.x / @width)
  Area { center: seen.center + seen.reach - reach, reach }
}

// Pans to show the whole of a plot, unless it's already in sight.
pub fn Frame.showing(self, zoomed: Zoom, plot: Size) -> Zoom {
  (seen, land) = (in_view(zoomed), Area.of_plot(plot))
  hidden = @under_buttons(seen)
  if land.moved_inside(seen) == land and land.overlap(hidden) == 0.0 { return zoomed }

  var place = land.grown(margin).moved_inside(seen)
  if place.overlap(hidden) > 0.0 {
    place.center.y = hidden.center.y - hidden.reach.y - place.reach.y
  }

  panned = Area { ..seen, center: seen.center + land.center - place.center }
  middle = panned.moved_inside(whole_map).center / map_size
  Zoom(scale: zoomed.scale, x: middle.x + 0.5, y: middle.y + 0.5)
}

// How many pixels below the top of the frame a plot begins and ends.
pub fn Frame.span_of(self, zoomed: Zoom, plot: Size) -> (F64, F64) {
  (seen, land) = (in_view(zoomed), Area.of_plot(plot))
  unit = @width / (2.0 * seen.reach.y)
  middle = @width / 2.0 + (land.center.y - seen.center.y) * unit
  (middle - land.reach.y * unit, middle + land.reach.y * unit)
}

// A pinch can leave any scale, and large buttons on a small map reach nearly to the plots.
test "at any scale, a pan shows the plot and keeps the frame full of map" (
  steps: u8,
  visits: List<u8>,
) {
  frame = Frame { width: 378.0, buttons: vec2(148.0, 52.0) }
  var zoomed = Zoom(scale: 1.0 + F64(steps) / 85.0)
  for visit in visits + [u8(plots.all.size - 1)] {
    plot = visit % plots.all.size
    zoomed = frame.showing(zoomed, plot)
    (seen, land) = (in_view(zoomed), Area.of_plot(plot))
    expect land.moved_inside(seen) == land and seen.moved_inside(whole_map.grown(0.001)) == seen
  }
}
