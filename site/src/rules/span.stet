// The stretch of a session that a drawing covers.
import ./rate { millisecond, second }

pub const narrowest = 10 * millisecond

pub data Span { from: Int, to: Int } where from < to

// The span nearest to the one asked for that fits in a session of this duration.
pub fn within(from: Int, size: Int, duration: Int) -> Span {
  require duration > 0

  // No amount of panning or zooming loses the session, and a span that fits is left alone.
  claim 0 <= result.from and result.to <= duration
  claim if from >= 0 and size >= narrowest and from + size <= duration {
    result.from == from and result.to == from + size
  }

  fitted = min(max(size, narrowest), duration)
  start = from.clamp(0, duration - fitted)
  Span { from: start, to: start + fitted }
}

pub fn Span.size(self) -> Int { @to - @from }
pub fn Span.middle(self) -> Int { @from + @size() / 2 }

// How far along the span a time is, from 0 to 1. `time_at` goes the other way.
pub fn Span.share(self, time: Int) -> F64 { F64(time - @from) / F64(@size()) }
pub fn Span.time_at(self, share: F64) -> Int { @from + scaled(@size(), share) }

fn scaled(time: Int, factor: F64) -> Int {
  limit = 1_000_000 * second
  (F64(time) * factor).round().to_int_clamped(-limit, limit)
}

expect within(-5, 20_000, 100_000) == Span { from: 0, to: 20_000 }
expect within(95_000, 1, 100_000) == Span { from: 90_000, to: 100_000 }
expect within(0, 50_000, 1000) == Span { from: 0, to: 1000 }
