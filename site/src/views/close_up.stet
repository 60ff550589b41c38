// A stretch of the session in three lanes: the processor, graphics and the screen.
import icons { Icon }
import extra/gestures
import ../rules/peaks { frames_in }
import ../rules/span { narrowest }
import ../rules/wording { exact_clock, length }
import ../state/camera
import ../state/navigation
import ../state/replay
import ../state/session
import ./charts { Axis }
import ./deadlines { Deadlines }
import ./drags { Drags }
import ./frames { Frames }
import ./lanes { Lane, Ruler }
import ./readout { Readout, frame_under }
import ./replay_track { ReplayButton, ReplayTrack }
import ./skyline { Skyline }

// With more frames than this in view, the lanes turn into charts.
const most_frames = 160

pub view CloseUp() {
  var pointers = Drags()
  var pointer: (F64, F64)? = none
  live size = charts.measure("#close-up")
  live ruler = Ruler { span: camera.shown, width: @size.width }
  live (first, end) = frames_in(session.display, camera.shown)
  live shows_frames = @end - @first <= most_frames
  live pointed_at = if @pointer is some((x, y)) {
    frame_under(lanes.nearest(y), camera.shown.time_at(x / @size.width))
  } else {
    none
  }

  fn move(event: PointerEvent) {
    @pointer = (event.x, event.y)
    if @pointers.move(event) is some(motion) { camera.follow(motion, event.width) }
  }

  fn lift(event: PointerEvent) {
    match @pointers.lift(event) {
      :tap => pick(event)
      :drag(motion) => camera.follow(motion, event.width)
      :done => {}
    }
  }

  <section class="panel" aria-label="Close-up">
    <Toolbar/>
    <svg
      id="close-up"
      height={lanes.height}
      role="img"
      aria-label="Frames against refresh ticks"
      on.pointerdown={if event.button == 0 { @pointers.press(event) }}
      on.pointermove={move(event)}
      on.pointerleave={@pointer = none}
      on.pointerup={lift(event)}
      on.pointercancel={@pointers.cancel(event)}
      on.wheel={turn_wheel(event)}
    >
      <Axis span={camera.shown} width={@size.width} y={16.0}/>
      if @shows_frames {
        <Frames ruler={@ruler} lit={@pointed_at}/>
      } else {
        <Skyline span={camera.shown} columns={@size.columns}/>
      }
      if @shows_frames or camera.is_close { <Deadlines ruler={@ruler}/> }
      for lane in Lane.all {
        <text class="lane" x="6" y={lane.top - 21.0}>{lane.label}</text>
      }
      if replay.is_playing { <ReplayTrack ruler={@ruler}/> }
    </svg>
    <Readout pointed_at={@pointed_at} shows_frames={@shows_frames}/>
  </section>
}

// The close-up draws hidden stutters too. So a click zooms in on one, though it can't be chosen.
fn pick(event: PointerEvent) { _ = navigation.pick(:all, none, camera.shown, event) }

// The wheel zooms, and a sideways swipe on a trackpad pans.
fn turn_wheel(event: PointerEvent) {
  event.prevent_default()
  camera.follow(gestures.wheel(event, always_zooms: event.dy.abs() > event.dx.abs()), event.width)
}

view Toolbar() {
  shows_all = camera.shown == session.whole

  <header>
    <h3>"Close-up"</h3>
    <span id="span" class="muted">
      "{length(camera.shown.size())} from {exact_clock(camera.shown.from)}"
    </span>
    <div class="tools">
      <ReplayButton/>
      <button
        class="icon small"
        aria-label="Zoom in"
        disabled={camera.shown.size() <= narrowest}
        on.click={camera.zoom(2.0)}
      >
        <Icon name={icons.zoom_in}/>
      </button>
      <button
        class="icon small"
        aria-label="Zoom out"
        disabled={shows_all}
        on.click={camera.zoom(0.5)}
      >
        <Icon name={icons.zoom_out}/>
      </button>
      <button class="small" disabled={shows_all} on.click={camera.show_all()}>"Show all"</button>
    </div>
  </header>
}
