// The span that the close-up shows.
import ../rules/hitches { Hitch }
import ../rules/span { Span, within }
import ./selection
import ./session

var wanted = framing(selection.worst_hitch())

// A session's duration changes a little with the refresh rate, so the span is fitted as it's read.
pub live shown = within(@wanted.from, @wanted.size(), session.whole.to)

// A span that has the whole of a hitch and a few frames around it, or else the first few frames.
pub fn framing(hitch: Hitch?) -> Span {
  (display, margin) = (session.display, 2 * session.usual_hold)
  found = hitch else return within(0, 6 * margin, session.whole.to)
  from = display.recording.frames[found.held].start - margin
  to = display.rate.time_of(found.to_tick) + 2 * margin
  within(from, to - from, session.whole.to)
}

pub fn jump_to(target: Span) { @wanted = target }
