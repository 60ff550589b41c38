// The stretch of a session that a drawing covers.
import ./rate { millisecond, second }

pub const narrowest = 10 * millisecond

pub data Span { from: Int, to: Int } where from < to

// The span nearest to the one asked for that fits in a session of this duration.
pub fn within(from: Int, size: Int, duration: Int) -> Span {
  require duration > 0

  // No amount of panning or zooming loses the session, and a span that fits is left alone.
  claim 0 <= result.from and result.to <= duration
  claim if from >= 0 and size >= narrowest and from + size <= duration {
    result.from == from and result.to == from + size
  }

  fitted = min(max(size, narrowest), duration)
  start = from.clamp(0, duration - fitted)
  Span { from: start, to: start + fitted }
}

pub fn Span.size(self) -> Int { @to - @from }
pub fn Span.middle(self) -> Int { @from + @size() / 2 }

// How far along the span a time is, from 0 to 1. `time_at` goes the other way.
pub fn Span.share(self, time: Int) -> F64 { F64(time - @from) / F64(@size()) }
pub fn Span.time_at(self, share: F64) -> Int { @from + scaled(@size(), share) }

// Follows a gesture, which magnifies by `scale` and takes what was at one share of the width to
// another.
pub fn Span.moved(self, grabbed: F64, dropped: F64, scale: F64, duration: Int) -> Span {
  size = within(0, scaled(@size(), 1.0 / scale), duration).size()
  within(@time_at(grabbed) - scaled(size, dropped), size, duration)
}

// The span that's partway through a flight to `target`. Its size changes by a steady factor, and
// its position keeps step with its size, so that a target that's in view stays in view.
pub fn Span.toward(self, target: Span, progress: F64) -> Span {
  growth = F64(target.size()) / F64(@size())
  grown = (growth.ln() * progress).exp()
  traveled = if (growth - 1.0).abs() < 0.001 { progress } else { (grown - 1.0) / (growth - 1.0) }
  from = @from + scaled(target.from - @from, traveled)
  Span { from, to: from + max(1, scaled(@size(), grown)) }
}

pub fn Span.overlaps(self, from: Int, to: Int) -> Bool { @from < to and from < @to }

// One of `count` equal parts of the span.
pub fn Span.column(self, at: Int, count: Int) -> Span {
  from = @from + (@size() * at).ceil_div(count)
  Span { from, to: max(from + 1, @from + (@size() * (at + 1)).ceil_div(count)) }
}

fn scaled(time: Int, factor: F64) -> Int {
  limit = 1_000_000 * second
  (F64(time) * factor).round().to_int_clamped(-limit, limit)
}
