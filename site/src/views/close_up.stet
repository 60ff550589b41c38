// A stretch of the session in three lanes: the processor, graphics and the screen.
import ../rules/wording { exact_clock, length }
import ../state/camera
import ./charts { Axis }
import ./deadlines { Deadlines }
import ./frames { Frames }
import ./lanes { Lane, Ruler }

pub view CloseUp() {
  live size = charts.measure("#close-up")
  live ruler = Ruler { span: camera.shown, width: @size.width }

  <section class="panel" aria-label="Close-up">
    <header>
      <h3>"Close-up"</h3>
      <span id="span" class="muted">
        "{length(camera.shown.size())} from {exact_clock(camera.shown.from)}"
      </span>
    </header>
    <svg id="close-up" height={lanes.height} role="img" aria-label="Frames against refresh ticks">
      <Axis span={camera.shown} width={@size.width} y={16.0}/>
      <Frames ruler={@ruler}/>
      <Deadlines ruler={@ruler}/>
      for lane in Lane.all {
        <text class="lane" x="6" y={lane.top - 14.0}>{lane.label}</text>
      }
    </svg>
  </section>
}
