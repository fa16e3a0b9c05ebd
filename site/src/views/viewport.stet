// The frame that the map is seen through, and how the map is zoomed and panned in it.
import browser
import vectors { vec2 }
import extra/zoomable { Zoom, Zoomable }
import ../land/lattice { map_size }
import ../map/frame { Frame }

var zoom = Zoom()

// This stands in until the map has been measured.
pub var map_frame = Frame { width: map_size, buttons: vec2(0.0, 0.0) }

// Labels that have been enlarged for a small map take less of it as it's zoomed.
pub live zoomed_frame = Frame { ..@map_frame, width: @map_frame.width * @zoom.scale }

pub fn pan_to(plot: Size) { @zoom = @map_frame.showing(@zoom, plot) }

// How many pixels below the top of the frame a plot begins and ends.
pub fn span_of(plot: Size) -> (F64, F64) { @map_frame.span_of(@zoom, plot) }

// Where the frame is in the window.
pub fn bounds() -> DOMRect { document.element(".map").get_bounding_client_rect() }

fn measure(map: HTMLElement) {
  ResizeObserver(_ => {
    button = map.query_selector("button") else return
    (whole, first) = (map.get_bounding_client_rect(), button.get_bounding_client_rect())
    buttons = vec2(whole.right - first.left, whole.bottom - first.top)
    @map_frame = Frame { width: whole.width, buttons }
  }).observe(map)
}

pub view Viewport(children: view()) {
  <div class="map-room">
    <Zoomable
      label="Map of the crater"
      zoom={edit @zoom}
      most={4.0}
      class="map"
      on.mount={measure(element)}
    >
      children()
    </Zoomable>
  </div>
}
