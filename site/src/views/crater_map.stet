// The map, on which the player chooses a plot with the pointer or the arrow keys.
import vectors { vec2 }
import ../land/lattice { map_size }
import ../land/plots
import ../session
import ./canvases { Canvases }
import ./scrolling
import ./takings { Takings }
import ./viewport { Viewport }

fn plot_under(event: PointerEvent) -> Size? {
  plots.at(vec2(event.x / event.width - 0.5, event.y / event.height - 0.5) * map_size)
}

pub view CraterMap() {
  var hovered: Size? = none

  <Viewport>
    <div
      class="layers"
      class.over-plot={@hovered is not none}
      tabindex="0"
      role="button"
      aria-label="Plots. Choose one with the arrow keys."
      on.click={session.select(plot_under(event))}
      on.pointermove={@hovered = if event.touch { none } else { plot_under(event) }}
      on.pointerleave={@hovered = none}
      on.keydown={
        match event.key {
          "ArrowLeft" => session.move_selection(vec2(-1.0, 0.0))
          "ArrowRight" => session.move_selection(vec2(1.0, 0.0))
          "ArrowUp" => session.move_selection(vec2(0.0, -1.0))
          "ArrowDown" => session.move_selection(vec2(0.0, 1.0))
          else => return
        }

        // At the crater's edge the choice doesn't change, but it may be out of sight.
        scrolling.show_selection()
        event.prevent_default()
        event.stop_propagation()
      }
    >
      <Canvases frame={viewport.zoomed_frame} hovered={@hovered}/>
      <Takings/>
    </div>
  </Viewport>
}
