// The whole session at a glance, with a row under it for each pattern.
import ../rules/blame { Cause }
import ../rules/peaks
import ../state/camera
import ../state/navigation
import ../state/selection
import ../state/session
import ./charts { Axis, Bars, Plot, Scale, Freezes }
import ./drags { Drags }
import ./pattern_rows { PatternRows }

pub view Strip() {
  live size = charts.measure("#strip")

  <section class="panel" aria-label="The whole session">
    <div class="band">
      <div class="gutter">
        <h3>"The whole session"</h3>
        <small class="muted">"Each frame's time on screen. Click a spike, or drag a range."</small>
        <Legend/>
      </div>
      <Chart width={@size.width} columns={@size.columns}/>
    </div>
    <PatternRows columns={@size.columns}/>
  </section>
}

view Chart(width: F64, columns: Size) {
  var pointers = Drags()
  var pressed_at = 0
  live bars = peaks.of_frames(session.display, session.whole, columns).on_screen
  live judder = peaks.of_hitches(session.display, session.analysis.judder, session.whole, columns)
  live plot = Plot { floor: 96.0, height: 80.0, top: peaks.ceiling(@bars, session.usual_hold) }

  fn press(event: PointerEvent) {
    if event.button != 0 { return }
    @pointers.press(event)
    @pressed_at = time_under(event)
  }

  fn drag(event: PointerEvent) { camera.show_between(@pressed_at, time_under(event)) }

  fn lift(event: PointerEvent) {
    match @pointers.lift(event) {
      :tap => if not navigation.pick(selection.subset, session.limit, session.whole, event) {
        camera.center_on(time_under(event))
      }
      :drag(_) => drag(event)
      :done => {}
    }
  }

  <svg
    id="strip"
    height="114"
    role="img"
    aria-label="Time on screen across the session"
    on.pointerdown={press(event)}
    on.pointermove={if @pointers.move(event) is not none { drag(event) }}
    on.pointerup={lift(event)}
    on.pointercancel={@pointers.cancel(event)}
  >
    <Slowdowns columns={columns} floor={@plot.floor}/>
    <Bars class="steady" bars={@bars} plot={@plot}/>
    <Bars class="judder" bars={@judder} plot={@plot}/>
    <Freezes freezes={selection.freezes_left} span={session.whole} columns={columns} plot={@plot}/>
    <Scale plot={@plot}/>
    <Axis span={session.whole} width={width} y={109.0}/>
    <Lens width={width} height={@plot.floor}/>
  </svg>
}

fn time_under(event: PointerEvent) -> Int {
  session.whole.time_at((event.x / event.width).clamp(0.0, 1.0))
}

// Each slowdown is a band behind the bars. They can hide it, so it's also underlined.
view Slowdowns(columns: Size, floor: F64) {
  live bars = peaks.of_slowdowns(session.analysis.slowdowns, session.whole, columns)

  <g class="slowdown">
    <Bars opacity="0.22" bars={@bars} plot={Plot { floor, height: floor, top: 1 }}/>
    <Bars class="underline" bars={@bars} plot={Plot { floor: floor + 3.0, height: 3.0, top: 1 }}/>
  </g>
}

// Marks the part of the session that's in the close-up.
view Lens(width: F64, height: F64) {
  left = session.whole.share(camera.shown.from) * width
  right = session.whole.share(camera.shown.to) * width

  <rect id="lens" x={left} width={right - left} height={height}/>
  <path class="pin" d="M{(left + right) / 2.0} 9l-6 -9h12z"/>
}

view Legend() {
  <ul class="legend" aria-label="Key">
    for cause in Cause.all { <li class="dotted cause-{cause.name}">{cause.label}</li> }
    if not session.analysis.judder.is_empty() { <li class="dotted judder">"Judder"</li> }
    if not session.analysis.slowdowns.is_empty() { <li class="dotted slowdown">"Slowdown"</li> }
  </ul>
}
