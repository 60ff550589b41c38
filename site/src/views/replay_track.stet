// The replay shows something that moves steadily in the game. The ring is where it should appear,
// and the dot is where the frame that's on screen puts it.
import icons { Icon }
import ../state/replay
import ../state/session
import ./lanes { Ruler }

const track_y = lanes.height - 13.0

pub view ReplayButton() {
  <button class="small" disabled={not replay.is_possible} on.click={replay.toggle()}>
    if replay.is_playing {
      <Icon name={icons.square}/>"Stop"
    } else {
      <Icon name={icons.play}/>"Replay"
    }
  </button>
}

pub view ReplayTrack(ruler: Ruler) {
  x = ruler.x(replay.now)

  <line x1={x} x2={x} y1={lanes.axis_height} y2={track_y - 9.0}/>
  <circle id="ring" cx={x} cy={track_y} r="9"/>
  if pictured_time(ruler.span.from, replay.now) is some(time) {
    <circle id="dot" cx={ruler.x(time)} cy={track_y} r="7"/>
  }
}

// A frame pictures the game as it was at the frame's start. Every frame takes a while to reach the
// screen, so the delay of the span's first frame is left out, and only changes to it show.
fn pictured_time(from: Int, now: Int) -> Int? {
  (display, rate) = (session.display, session.display.rate)
  first = display.frame_at(rate.tick_by(from)) else 0
  delay = rate.time_of(display.ready_tick(first)) - display.recording.frames[first].start
  display.recording.frames[try display.frame_at(rate.tick_by(now))].start + delay
}

pub view ReplayCaption() {
  if replay.times_slower > 1.05 {
    "{replay.times_slower.to_fixed(1)}× slower. "
  } else {
    "Real speed. "
  }
  "The ring moves smoothly, and the dot moves as a player sees it."
}
