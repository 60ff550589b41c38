// Finds events that keep a beat, among others that don't. Each event and its next few neighbors
// suggest some periods, each period is followed for as long as events keep landing on it, and the
// run that results is kept only if chance would hardly ever have made it.

pub const fewest_events = 5

// A run survives two missed beats in a row, since a spike doesn't always cost a tick.
const most_beats = 3
const neighbors_tried = 5

// How many runs a session of purely random events may be expected to produce.
const false_runs = 0.01

// `members` are positions in the list of times.
pub data Run { period: Int, members: List<Int> }

// `times` are in order, and each may be off by as much as `precision`.
pub fn find_runs(times: [Int], precision: Int) -> List<Run> {
  var runs = List<Run>(), free = times.list(), first = 0
  while first + fewest_events <= free.size {
    run = best_run_from(free, first, precision) else {
      first += 1
      continue
    }

    taken = run.members.map(member => free[member])
    members = taken.map(time => Int(times.partition_point(other => other < time)))
    runs.push(Run { period: run.period, members })
    for member in reverse run.members { _ = free.remove(member) }
  }

  runs
}

fn best_run_from(times: [Int], first: Int, precision: Int) -> Run? {
  // The more events there are to start from, the more surprising a run has to be.
  var best: Run? = none
  var to_beat = (F64(times.size * neighbors_tried * most_beats) / false_runs).ln()
  for second in first + 1..min(first + 1 + neighbors_tried, times.size) {
    for beats in 1..=most_beats {
      guess = (times[second] - times[first]) / beats
      run = settle(times, first, guess, precision) else continue
      score = surprise(times, run, precision)
      if score > to_beat { (best, to_beat) = (run, score) }
    }
  }

  best
}

// A period that was guessed from one gap is rough, so this follows it, measures it and follows
// again.
fn settle(times: [Int], first: Int, guess: Int, precision: Int) -> Run? {
  if guess <= 2 * precision { return none }
  rough = follow(times, first, guess, tolerance(guess, precision))
  if rough.size < 3 { return none }

  gaps = gaps_between(times, rough)
  period = gaps.sum() / gaps.sum(gap => beats_in(gap, guess))
  members = follow(times, first, period, tolerance(period, precision))
  if members.size < fewest_events { none } else { Run { period, members } }
}

// An event may be off the beat by a twentieth of the period, or by the precision if that's more.
pub fn tolerance(period: Int, precision: Int) -> Int {
  min(max(period / 20, precision), period / 5)
}

spec fn is_on_beat(gap: Int, period: Int, slack: Int) -> Bool {
  any beats in 1..=most_beats { beats * period - slack <= gap <= beats * period + slack }
}

fn follow(times: [Int], first: Int, period: Int, slack: Int) -> List<Int> {
  var members: List<Int> = [first], latest = first
  while next_on_beat(times, times[latest], period, slack) is some(next) {
    members.push(next)
    latest = next
  }

  members
}

fn next_on_beat(times: [Int], from: Int, period: Int, slack: Int) -> Int? {
  claim if result is some(next) { is_on_beat(times[next] - from, period, slack) }

  for beats in 1..=most_beats {
    expected = from + beats * period
    next = nearest(times, expected)
    if (times[next] - expected).abs() <= slack { return next }
  }

  none
}

fn nearest(times: [Int], time: Int) -> Int {
  after = min(times.partition_point(other => other < time), times.size - 1)
  if after > 0 and time - times[after - 1] < times[after] - time { after - 1 } else { after }
}

// The logarithm of the odds against random events, as dense as these, keeping time so well.
fn surprise(times: [Int], run: Run, precision: Int) -> F64 {
  gaps = gaps_between(times, run.members)
  errors = gaps.map(gap => (gap - beats_in(gap, run.period) * run.period).abs())
  window = 2 * (errors.max() else 0) + precision
  density = F64(run.members[gaps.size] - run.members[0]) / F64(gaps.sum())
  chance_per_beat = F64(window) * density

  // One gap is no evidence, since the period was fitted to it.
  evidence = -F64(gaps.size - 1) * chance_per_beat.ln()
  evidence + gaps.sum(gap => share_of_gaps(beats_in(gap, run.period)).ln())
}

// How many of a real rhythm's gaps last this many beats. Missed beats give chance more ways to fit,
// so they count against a run.
table share_of_gaps(beats: Int) -> F64 {
  1    => 0.85
  2    => 0.12
  else => 0.03
}

fn gaps_between(times: [Int], members: [Int]) -> List<Int> {
  List.filled_by(members.size - 1, at => times[members[at + 1]] - times[members[at]])
}

fn beats_in(gap: Int, period: Int) -> Int { (gap + period / 2) / period }
