// A slowdown is a lasting drop in the game's pace. Hitches can miss one, since they're judged by
// the pace around them. Nothing here knows of a display or its refresh rate.
import ./pace { Pace, twelve_size }
import ./rate { second }
import ./recording { Recording }

// A slow run has to last longer than this.
const slowdown_length = 2 * second

// `intervals` is how many frames finish after `start`, up to the one at `end`.
pub data Slowdown { start: Int, end: Int, intervals: Int }

pub fn Slowdown.length(self) -> Int { @end - @start }
pub fn Slowdown.fps(self) -> F64 { F64(@intervals) * F64(second) / F64(@length()) }

// A twelve's usual interval is over one and a half times the session's average.
spec fn is_slow(recording: Recording, pace: Pace, twelve: Int) -> Bool {
  opaque

  claim if result {
    0 <= twelve < pace.twelves.size and recording.frames.size > 1
  }

  usual = pace.twelves.get(twelve) else return false
  last = recording.frames.size - 1
  2 * usual * last > 3 * (finish_of(recording, last) - finish_of(recording, 0))
}

spec fn finish_of(recording: Recording, index: Int) -> Int {
  frame = recording.frames.get(index) else return 0
  frame.handover + frame.gpu
}

// README.md's definition of a slowdown, for the twelves from `first` to `last`.
spec fn is_run_of(
  slowdown: Slowdown,
  recording: Recording,
  pace: Pace,
  first: Int,
  last: Int,
) -> Bool {
  opaque

  from = max(12 * first - 1, 0)
  to = if last == pace.twelves.size - 1 { recording.frames.size - 1 } else { 12 * last + 11 }
  (every twelve in first..=last { is_slow(recording, pace, twelve) })
    and not is_slow(recording, pace, first - 1)
    and not is_slow(recording, pace, last + 1)
    and slowdown.start == finish_of(recording, from)
    and slowdown.end == finish_of(recording, to)
    and slowdown.intervals == to - from
    and slowdown.end - slowdown.start > 2_000_000
}

pub spec fn is_slowdown(recording: Recording, pace: Pace, slowdown: Slowdown) -> Bool {
  opaque

  any last in 0..pace.twelves.size {
    any first in 0..=last { is_run_of(slowdown, recording, pace, first, last) }
  }
}

pub fn find_slowdowns(recording: Recording, pace: Pace) -> List<Slowdown> {
  // Each slowdown is reported once and in order, and nothing else is.
  claim every slowdown: Slowdown {
    result.has(slowdown) == is_slowdown(recording, pace, slowdown)
  }

  claim every later in 0..result.size {
    every earlier in 0..later { result[earlier].end <= result[later].start }
  }

  frames = recording.frames
  if frames.size == 1 { return [] }
  limit = 3 * recording.elapsed() / (2 * (frames.size - 1))
  prove every at, usual in pace.twelves { is_slow(recording, pace, at) == (usual > limit) }
  var found = List<Slowdown>(), first = 0
  for at, usual in pace.twelves {
    invariant every slowdown in found { is_slowdown(recording, pace, slowdown) }

    // Each slowdown that ends before this twelve has been found.
    invariant every slowdown: Slowdown {
      every last in 0..at {
        every begun in 0..=last {
          if is_run_of(slowdown, recording, pace, begun, last) { found.has(slowdown) }
        }
      }
    }

    // `first` is where the run that this twelve would be in begins.
    invariant 0 <= first <= at and not is_slow(recording, pace, first - 1)
    invariant every twelve in first..at { is_slow(recording, pace, twelve) }
    invariant every slowdown in found {
      next = if is_slow(recording, pace, at) { first } else { at }
      at == pace.twelves.size or every index in max(12 * next - 1, 0)..frames.size {
        slowdown.end <= finish_of(recording, index)
      }
    }

    is_last = at + 1 == pace.twelves.size
    if usual <= limit {
      first = at + 1
    } else if is_last or pace.twelves[at + 1] <= limit {
      from = max(first * twelve_size - 1, 0)
      to = if is_last { frames.size - 1 } else { (at + 1) * twelve_size - 1 }
      run = Slowdown {
        start: frames[from].finish(),
        end: frames[to].finish(),
        intervals: to - from,
      }

      if run.length() > slowdown_length { found.push(run) }
    }
  }

  found
}

pub fn longest_of(slowdowns: [Slowdown]) -> Slowdown? {
  claim (result is none) == slowdowns.is_empty()

  // The earliest wins a tie.
  claim if result is some(longest) {
    slowdowns.has(longest) and every other in slowdowns {
      other.length() < longest.length()
        or (other.length() == longest.length() and other.start >= longest.start)
    }
  }

  slowdowns.max_by(slowdown => (slowdown.length(), -slowdown.start))
}
