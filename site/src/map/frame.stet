// The square frame that the map is seen through.
import vectors { vec2 }
import extra/zoomable/zoom { Extent, Zoom, point_at }
import ../land/lattice { Position, map_size }
import ./area { Area }

// A pan leaves this much room around a plot, for its ring and its tag.
const margin = 20.0

// These are in pixels. `buttons` is the size of the corner that the zoom buttons take up, at the
// bottom right.
pub data Frame { width: F64, buttons: Position }

// The part of the map that's in the frame.
fn in_view(zoomed: Zoom) -> Area {
  extent = Extent(map_size, map_size)
  middle = vec2(zoomed.x, zoomed.y).map(it => point_at(map_size / 2.0, it, zoomed.scale, extent) - 0.5)
  Area { center: middle * map_size, reach: vec2(0.5, 0.5) * (map_size / zoomed.scale) }
}

// What the zoom buttons hide, when this is in the frame.
fn Frame.under_buttons(self, seen: Area) -> Area {
  reach = @buttons * (seen.reach.x / @width)
  Area { center: seen.center + seen.reach - reach, reach }
}

// Pans to show the whole of a plot, unless it's already in sight.
pub fn Frame.showing(self, zoomed: Zoom, plot: Size) -> Zoom {
  (seen, land) = (in_view(zoomed), Area.of_plot(plot))
  hidden = @under_buttons(seen)
  if land.moved_inside(seen) == land and land.overlap(hidden) == 0.0 { return zoomed }

  var place = land.grown(margin).moved_inside(seen)
  if place.overlap(hidden) > 0.0 { place.center.y = hidden.center.y - hidden.reach.y - place.reach.y }
  middle = (seen.center + land.center - place.center) / map_size
  Zoom(scale: zoomed.scale, x: middle.x + 0.5, y: middle.y + 0.5)
}
