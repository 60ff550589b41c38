// The close-up when it's near enough to draw each frame on its way to the screen.
import ../rules/hitches { Hitch }
import ../rules/peaks { frames_in }
import ../rules/wording { count, frame_number, length }
import ../state/session
import ./lanes { Lane, Ruler, bar_height, text_width }

// Ticks that are closer than this many pixels would only make a gray wash.
const closest_ticks = 4.0

pub view Frames(ruler: Ruler, lit: Int?) {
  (first, end) = frames_in(session.display, ruler.span)

  <Ticks ruler={ruler}/>
  for index in first..end {
    <Journey index={index} is_lit={lit == index} ruler={ruler}/>
  }
}

view Ticks(ruler: Ruler) {
  rate = session.display.rate
  (first, last) = (rate.tick_from(ruler.span.from), rate.tick_by(ruler.span.to))

  if F64(last - first) * closest_ticks > ruler.width { return }

  for tick in first..=last {
    x = ruler.x(rate.time_of(tick))
    <line class="tick" x1={x} x2={x} y1={lanes.axis_height} y2={lanes.height}/>
  }
}

view Journey(index: Int, is_lit: Bool, ruler: Ruler) {
  display = session.display
  frame = display.recording.frames.get(index) else return
  is_skipped = display.hold(index) == 0
  shown_at = display.rate.time_of(display.ready_tick(index))

  <g data-frame="{index + 1}" class.skipped={is_skipped} class.lit={is_lit}>
    <Link
      from={ruler.x(frame.cpu_end())}
      above={:processor}
      to={ruler.x(frame.handover)}
      below={:graphics}
    />
    <Block
      class="work cause-processor"
      lane={:processor}
      place={ruler.clip(frame.start, frame.cpu_end())}
      label={length(frame.cpu)}
    />
    <Block
      class="work cause-graphics"
      lane={:graphics}
      place={ruler.clip(frame.handover, frame.finish())}
      label={length(frame.gpu)}
    />
    if is_skipped {
      <path
        class="cross"
        d="M{ruler.x(frame.finish()) - 4.0} {Lane.graphics.bottom() + 8.0}l7 7m0 -7l-7 7"
      />
    } else {
      <Link
        from={ruler.x(frame.finish())}
        above={:graphics}
        to={ruler.x(shown_at)}
        below={:screen}
      />
      <OnScreen index={index} ruler={ruler}/>
    }
  </g>
}

view OnScreen(index: Int, ruler: Ruler) {
  (display, rate) = (session.display, session.display.rate)

  if index >= display.frame_count() { return }

  (ready, repeats) = (display.ready_tick(index), display.hold(index) - 1)

  <Block
    class="fresh"
    lane={:screen}
    place={ruler.clip(rate.time_of(ready), rate.time_of(ready + 1))}
    label={frame_number(index)}
  />
  if repeats > 0 {
    <Block
      class={if is_frozen(index) { "repeat frozen" } else { "repeat" }}
      lane={:screen}
      place={ruler.clip(rate.time_of(ready + 1), rate.time_of(ready + 1 + repeats))}
      label={count(repeats, "repeat")}
    />
  }
}

// Whether a frame stayed on screen for longer than the game's pace allows.
fn is_frozen(index: Int) -> Bool {
  (owner, at) = session.analysis.locate(index + 1) else return false
  session.analysis.hitches_of(owner)[at].is_late()
}

view Block(lane: Lane, place: (F64, F64), label: Str, ...g) {
  (left, width) = place
  if width <= 0.0 { return }

  <g ...>
    <rect x={left} y={lane.top} width={width} height={bar_height} rx={min(3.0, width / 4.0)}/>
    if width >= text_width(label) {
      <text x={left + width / 2.0} y={lane.middle()}>{label}</text>
    }
  </g>
}

view Link(from: F64, above: Lane, to: F64, below: Lane) {
  bend = (above.bottom() + below.top) / 2.0

  <path class="wire" d="M{from} {above.bottom()}C{from} {bend} {to} {bend} {to} {below.top}"/>
}
