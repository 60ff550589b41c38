// Finds events that keep a beat, among others that don't. Each event and its next few neighbors
// suggest some periods, each period is followed for as long as events keep landing on it, and the
// run that results is kept only if chance would hardly ever have made it.

pub const fewest_events = 5

// A run survives some missed beats in a row, since a spike doesn't always cost a tick.
const most_beats = 8

// A period is guessed by dividing the gap to one of the next few events into a few beats.
const neighbors_tried = 5
const divisions_tried = 3

// Most guesses are wrong, so each has to show some promise over this many events to be followed on.
const trial_size = 8
const trial_score = 3.0

// How many runs a session of purely random events may be expected to produce.
const false_runs = 0.01

// `members` are positions in the list of times.
pub data Run { period: Int, members: List<Int> }

pub spec fn is_ascending(values: [Int]) -> Bool {
  every later in 0..values.size {
    every earlier in 0..later { values[earlier] < values[later] }
  }
}

// Five or more positions in a list of `count` events, in order, with none repeated.
pub spec fn are_five_or_more(members: [Int], count: Int) -> Bool {
  members.size >= 5 and is_ascending(members) and every member in members { 0 <= member < count }
}

pub spec fn are_disjoint(one: [Int], other: [Int]) -> Bool {
  every member in one { not other.has(member) }
}

// Each of the times may be off by as much as `precision`.
pub fn find_runs(times: [Int], precision: Int) -> List<Run> {
  proved require is_ascending(times) and precision >= 0
  claim every run in result { run.period > 0 and are_five_or_more(run.members, times.size) }
  claim every later in 0..result.size {
    every earlier in 0..later { are_disjoint(result[earlier].members, result[later].members) }
  }

  var runs = List<Run>(), free = times.list(), first = 0
  while first + fewest_events <= free.size {
    invariant every found in runs {
      found.period > 0 and are_five_or_more(found.members, times.size)
    }

    invariant every found in runs {
      every member in found.members { not free.has(times[member]) }
    }

    run = best_run_from(free, first, precision) else {
      first += 1
      continue
    }

    taken = run.members.map(member => free[member])
    runs.push(Run { period: slowest_period(free, run), members: positions_in(times, taken) })
    remove_each(edit free, run.members)
  }

  runs
}

// Half of a beat's period fits it too, and is stricter. So it can win just by leaving out an event
// that's a little off, though nothing ever falls on its other beats.
fn slowest_period(times: [Int], run: Run) -> Int {
  proved require is_ascending(times)
    and are_five_or_more(run.members, times.size)
    and run.period > 0
  claim result > 0

  gaps = gaps_between(times, run.members)
  for factor in reverse 2..=most_beats {
    if gaps.all(gap => beats_in(gap, run.period) % factor == 0) {
      return mean_period(times, run.members, factor * run.period)
    }
  }

  run.period
}

fn positions_in(times: [Int], wanted: [Int]) -> List<Int> {
  proved require is_ascending(times)
    and is_ascending(wanted)
    and every time in wanted { times.has(time) }
  claim result.size == wanted.size
    and every at, position in result { times.get(position) == wanted[at] }
  claim is_ascending(result)

  wanted.map(time => Int(times.partition_point(other => other < time)))
}

fn remove_each(edit times: List<Int>, positions: [Int]) {
  proved require is_ascending(times) and are_five_or_more(positions, times.size)
  claim is_ascending(times) and every time in times { (old times).has(time) }
  claim every position in positions { not times.has((old times)[position]) }

  for at, position in reverse positions {
    invariant every kept in 0..(positions.get(at) else (old times).size) {
      times[kept] == (old times)[kept]
    }

    _ = times.remove(position)
  }
}

fn best_run_from(times: [Int], first: Int, precision: Int) -> Run? {
  proved require is_ascending(times) and 0 <= first < times.size and precision >= 0
  claim if result is some(kept) {
    kept.period > 0 and are_five_or_more(kept.members, times.size)
  }

  var guesses = List<Int>()
  for time in times[first + 1..min(first + 1 + neighbors_tried, times.size)] {
    guesses.append(divisions(time - times[first], divisions_tried))
  }

  found = try most_surprising(times, first, guesses, precision)

  // That may be only every few beats of a quicker rhythm, which then has far more events in the
  // same time.
  for guess in divisions(found.period, most_beats)[1..] {
    quicker = most_surprising(times, first, [guess], precision) else continue
    last = quicker.members[quicker.members.size - 1]
    slower_size = found.members.count(member => member <= last)
    if 2 * quicker.members.size >= 3 * slower_size { return quicker }
  }

  found
}

fn divisions(gap: Int, count: Size) -> List<Int> { List.filled_by(count, at => gap / (at + 1)) }

fn most_surprising(times: [Int], first: Int, guesses: [Int], precision: Int) -> Run? {
  proved require is_ascending(times) and 0 <= first < times.size and precision >= 0
  claim if result is some(kept) {
    kept.period > 0 and are_five_or_more(kept.members, times.size)
  }

  // The more guesses there are in all, the more surprising a run has to be.
  var to_beat = (F64(times.size * neighbors_tried * divisions_tried) / false_runs).ln()
  var best: Run? = none
  for guess in guesses {
    run = settle(times, first, guess, precision) else continue
    score = surprise(times, run, precision)
    if score > to_beat { (best, to_beat) = (run, score) }
  }

  best
}

// A period that was guessed from one gap is rough, so this follows it, measures it and follows
// again.
fn settle(times: [Int], first: Int, guess: Int, precision: Int) -> Run? {
  proved require is_ascending(times) and 0 <= first < times.size and precision >= 0
  claim if result is some(kept) {
    kept.period > 0 and are_five_or_more(kept.members, times.size)
  }

  if guess <= 2 * precision { return none }
  trial = follow(times, first, guess, tolerance(guess, precision), trial_size)
  if trial.size < fewest_events { return none }
  rough = Run { period: mean_period(times, trial, guess), members: trial }
  if surprise(times, rough, precision) < trial_score { return none }

  members = follow(times, first, rough.period, tolerance(rough.period, precision), times.size)
  if members.size < fewest_events { return none }
  Run { period: mean_period(times, members, rough.period), members }
}

fn mean_period(times: [Int], members: [Int], rough_period: Int) -> Int {
  proved require is_ascending(times) and are_five_or_more(members, times.size) and rough_period > 0
  claim result > 0

  gaps = gaps_between(times, members)
  prove every gap in gaps { 0 <= beats_in(gap, rough_period) <= gap }
  gaps.sum() / gaps.sum(gap => beats_in(gap, rough_period))
}

// An event may be off the beat by a twentieth of the period, or by the precision if that's more.
pub fn tolerance(period: Int, precision: Int) -> Int {
  min(max(period / 20, precision), period / 5)
}

spec fn is_on_beat(gap: Int, period: Int, slack: Int) -> Bool {
  any beats in 1..=most_beats { beats * period - slack <= gap <= beats * period + slack }
}

fn follow(times: [Int], first: Int, period: Int, slack: Int, limit: Int) -> List<Int> {
  proved require is_ascending(times) and 0 <= first < times.size and 0 <= slack < period
  claim is_ascending(result) and every member in result { 0 <= member < times.size }

  var members: List<Int> = [first], latest = first
  while members.size < limit and next_on_beat(times, times[latest], period, slack) is some(next) {
    invariant is_ascending(members)
      and 0 <= latest < times.size
      and every member in members { 0 <= member <= latest }

    members.push(next)
    latest = next
  }

  members
}

fn next_on_beat(times: [Int], from: Int, period: Int, slack: Int) -> Int? {
  claim if result is some(next) { is_on_beat(times[next] - from, period, slack) }

  for beats in 1..=most_beats {
    expected = from + beats * period
    next = nearest(times, expected)
    if (times[next] - expected).abs() <= slack { return next }
  }

  none
}

fn nearest(times: [Int], time: Int) -> Int {
  after = min(times.partition_point(other => other < time), times.size - 1)
  if after > 0 and time - times[after - 1] < times[after] - time { after - 1 } else { after }
}

// The logarithm of the odds against random events, as dense as these, keeping time so well.
fn surprise(times: [Int], run: Run, precision: Int) -> F64 {
  gaps = gaps_between(times, run.members)
  errors = gaps.map(gap => (gap - beats_in(gap, run.period) * run.period).abs())

  // Errors that are spread evenly over a window average a quarter of its width.
  window = 4 * errors.sum() / (errors.size - 1) + precision
  density = F64(run.members[gaps.size] - run.members[0]) / F64(gaps.sum())
  chance_per_beat = F64(window) * density

  // One gap is no evidence, since the period was fitted to it.
  evidence = -F64(gaps.size - 1) * chance_per_beat.ln()

  // Missed beats give chance more ways to fit, so they count against a run.
  beats = gaps.sum(gap => beats_in(gap, run.period))
  evidence - log_ways_to_choose(gaps.size, beats)
}

fn log_ways_to_choose(chosen: Int, total: Int) -> F64 {
  var sum = 0.0
  for at in 0..chosen { sum += (F64(total - at) / F64(at + 1)).ln() }
  sum
}

fn gaps_between(times: [Int], members: [Int]) -> List<Int> {
  List.filled_by(members.size - 1, at => times[members[at + 1]] - times[members[at]])
}

fn beats_in(gap: Int, period: Int) -> Int { (gap + period / 2) / period }
