import ./helpers { at_50_hz, spiked }
import ./hitches { Hitch }
import ./pace { Pace }
import ./rate { hertz, second }

// The events' times are in seconds.
fn patterns_in(events: [(Int, Cause)]) -> List<Pattern> {
  patterns_at_ticks(events.map(((seconds, cause)) => (seconds * 60, cause)))
}

fn patterns_at_ticks(events: [(Int, Cause)]) -> List<Pattern> {
  found = events.sorted_by(event => event.0).map(((tick, cause)) => {
    Stutter {
      hitches: [
        Hitch {
          held: 0,
          next: 1,
          from_tick: tick - 1,
          due_tick: tick,
          to_tick: tick + 1,
          is_spike: true,
        },
      ],
      worst: 0,
      cause,
      freeze: 0,
      start: tick * second / 60,
      end: tick * second / 60,
    }
  })

  find_patterns(found, hertz(60))
}

fn beat(cause: Cause, first: Int, period: Int, count: Size) -> List<(Int, Cause)> {
  List.filled_by(count, at => (first + at * period, cause))
}

test "each cause has its own patterns, with the most frequent first" {
  expect patterns_in(beat(:processor, 5, 10, 5) + beat(:graphics, 0, 10, 6)) == [
    Pattern { cause: :graphics, period: 10 * second, members: [0, 2, 4, 6, 8, 10] },
    Pattern { cause: :processor, period: 10 * second, members: [1, 3, 5, 7, 9] },
  ]
}

test "a beat that pauses and resumes is one pattern" {
  found = patterns_in(beat(:processor, 0, 4, 6) + beat(:processor, 101, 4, 7))
  expect found.map(pattern => (pattern.period, Int(pattern.members.size))) == [(4 * second, 13)]
}

test "two timers with the same period are two patterns" {
  found = patterns_in(beat(:processor, 0, 100, 9) + beat(:processor, 7, 100, 8))
  expect found.map(pattern => (pattern.period / second, Int(pattern.members.size)))
    == [(100, 9), (100, 8)]
}

test "small hitches just before each spike don't hide its beat" {
  leads = [3, 10, 2, 9, 3, 10]
  regular = List.filled_by(6, at => (50 + at * 50, 60, 7))
  recording = spiked(400, regular + List.filled_by(6, at => (50 + at * 50 - leads[at], 5, 16)))
  found = find_patterns(
    stutters.find_stutters(at_50_hz(recording), Pace.of(recording)).stutters,
    hertz(50),
  )
  expect found == [Pattern { cause: :processor, period: second, members: [0, 1, 2, 3, 4, 5] }]
}

// Finding no pattern at all would keep every claim, so this makes sure that a clear one is found.
test "a steady beat is found whole, whatever its cause and whatever other causes do" (
  cause: Cause,
  gap: u8,
  extra: u8,
  others: List<(u16, Cause)>,
) {
  // The beat has the even seconds and the others have the odd ones, so that no two stutters meet.
  period = 2 * (Int(gap) + 1)
  steady = beat(cause, 0, period, 5 + Size(extra))
  noise =
    Map.of(others, other => (2 * Int(other.0) + 1, other.1)).map((time, other) => (time, other))
  found = patterns_in(steady + noise.filter(event => event.1 != cause))
  expect found
      .filter(pattern => pattern.cause == cause)
      .map(pattern => (pattern.period, pattern.members.size))
    == [(period * second, steady.size)]
}

test "a beat that resumes with another period is another pattern" {
  found = patterns_in(beat(:processor, 0, 10, 7) + beat(:processor, 1001, 11, 6))
  expect found.map(pattern => (pattern.period / second, Int(pattern.members.size)))
    == [(10, 7), (11, 6)]
}

// Each pattern's period in milliseconds and its size, if the processor takes so long at these
// frames.
fn outline_at_50_hz(spikes: [(Int, Int)]) -> List<(Int, Int)> {
  recording = spiked(2000, spikes.map(((frame, cpu)) => (frame, cpu, 7)))
  found = stutters.find_stutters(at_50_hz(recording), Pace.of(recording)).stutters
  find_patterns(found, hertz(50)).map(pattern => (pattern.period / 1000, Int(pattern.members.size)))
}

test "five stutters a second apart are a pattern, however long each freezes, and four aren't" {
  spikes = [(50, 20), (100, 300), (150, 40), (200, 200), (250, 90)]
  expect outline_at_50_hz(spikes) == [(1000, 5)] and outline_at_50_hz(spikes[..4]).is_empty()
}

test "a quick beat that falls between ticks is still one pattern" {
  expect outline_at_50_hz(List.filled_by(41, at => (10 + at * 57 / 4, 25))) == [(285, 41)]
}

test "a beat that resumes a little slower is still one pattern" {
  (before, after) =
    (List.filled_by(7, at => (50 + at * 50, 40)), List.filled_by(7, at => (1225 + at * 51, 40)))
  expect outline_at_50_hz(before + after) == [(1000, 14)]
}

test "a timer is one pattern with its own period, however it falls among a game's frames" {
  fps = each(24, 30, 60)
  for period in 400..1500 by 7 {
    frames = List.filled_by(200, at => (at * period * fps).ceil_div(1000))
    found = patterns_at_ticks(frames.map(frame => ((frame * 60).ceil_div(fps), Cause.processor)))
    expect found.map(pattern => pattern.members.size >= 190) == [true]
    expect (found[0].period - period * 1000).abs() <= 1000
  }
}
