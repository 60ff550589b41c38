// The span that the close-up shows.
import extra/gestures { Motion }
import ../rules/hitches { Hitch }
import ../rules/span { Span, within }
import ./selection
import ./session

const flight_ms = 550.0

var wanted = framing(selection.worst_hitch())

// A session's duration changes a little with the refresh rate, so the span is fitted as it's read.
pub live shown = within(@wanted.from, @wanted.size(), session.whole.to)

// Whether it's zoomed in about as far as it would be to show the chosen hitch.
pub live is_close =
  selection.chosen is some(chosen) and @shown.size() <= 2 * framing(chosen.hitch).size()

// A span that has the whole of a hitch and a few frames around it, or else the first few frames.
pub fn framing(hitch: Hitch?) -> Span {
  display = session.display

  // A very fast game fits so many frames into two ticks that the close-up couldn't draw each one.
  margin = min(2 * session.usual_hold, 16 * session.pace.overall_interval())
  found = hitch else return within(0, 6 * margin, session.whole.to)
  from = display.recording.frames[found.held].start - margin
  to = display.rate.time_of(found.to_tick) + 2 * margin
  within(from, to - from, session.whole.to)
}

pub fn jump_to(target: Span) {
  fly_to.stop()
  @wanted = target
}

// Gliding shows how two spans relate. If they have nothing in common it's only a blur, so this
// jumps.
pub action fly_to(target: Span) {
  restart if running

  origin = @shown
  likes_motion = not Window.matches_media("(prefers-reduced-motion: reduce)")
  if likes_motion and origin.overlaps(target.from, target.to) {
    began = await Window.next_frame()
    loop {
      now = await Window.next_frame()
      progress = (now - began) / flight_ms
      if progress >= 1.0 { break }
      @wanted = origin.toward(target, progress * progress * (3.0 - 2.0 * progress))
    }
  }

  @wanted = target
}

pub fn follow(motion: Motion, width: F64) {
  (grabbed, dropped) = ((motion.x - motion.dx) / width, motion.x / width)
  jump_to(@shown.moved(grabbed, dropped, motion.scale, session.whole.to))
}

pub fn zoom(scale: F64) { jump_to(@shown.moved(0.5, 0.5, scale, session.whole.to)) }
pub fn show_all() { fly_to(session.whole) }

pub fn center_on(time: Int) {
  jump_to(within(time - @shown.size() / 2, @shown.size(), session.whole.to))
}

pub fn show_between(one: Int, other: Int) {
  jump_to(within(min(one, other), (one - other).abs(), session.whole.to))
}
