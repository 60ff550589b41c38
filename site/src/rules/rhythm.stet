// Finds events that keep a beat, among others that don't. Each event and its next few neighbors
// suggest some periods, each period is followed for as long as events keep landing on it, and the
// run that results is kept only if chance would hardly ever have made it. A multiple or a fraction
// of a beat passes that test too, so the run is then compared with its quicker and slower versions.

pub const fewest_events = 5

// A run survives some missed beats in a row, since a slow frame doesn't always cost a tick.
const most_beats = 8

// A period is guessed by dividing the gap to one of the next few events into a few beats.
const neighbors_tried = 5
const divisions_tried = 3

// Most guesses are wrong, so each has to show some promise over this many events to be followed on.
const trial_size = 8
const trial_score = 3.0

// A run's period may be out by a whole factor of up to this.
const largest_factor = 13

// How many runs a session of purely random events may be expected to produce.
const false_runs = 0.01

// `members` are positions in the list of times.
pub data Run { period: Int, members: List<Int> }

pub spec fn is_ascending(values: [Int]) -> Bool {
  every later in 0..values.size {
    every earlier in 0..later { values[earlier] < values[later] }
  }
}

// Five or more positions in a list of `count` events, in order, with none repeated.
pub spec fn are_five_or_more(members: [Int], count: Int) -> Bool {
  members.size >= 5 and is_ascending(members) and every member in members { 0 <= member < count }
}

spec fn is_run_of(run: Run, times: [Int]) -> Bool {
  run.period > 0 and are_five_or_more(run.members, times.size)
}

pub spec fn are_disjoint(one: [Int], other: [Int]) -> Bool {
  every member in one { not other.has(member) }
}

// Each of the times may be off by as much as `precision`.
pub fn find_runs(times: [Int], precision: Int) -> List<Run> {
  proved require is_ascending(times) and precision >= 0
  claim every run in result { run.period > 0 and are_five_or_more(run.members, times.size) }
  claim every later in 0..result.size {
    every earlier in 0..later { are_disjoint(result[earlier].members, result[later].members) }
  }

  var runs = List<Run>(), free = times.list(), first = 0
  while first + fewest_events <= free.size {
    // Each run so far is a real one, and its events are no longer free for another to take.
    invariant every found in runs {
      found.period > 0 and are_five_or_more(found.members, times.size)
    }

    invariant every found in runs {
      every member in found.members { not free.has(times[member]) }
    }

    run = best_run_from(free, first, precision) else {
      first += 1
      continue
    }

    taken = run.members.map(member => free[member])
    runs.push(Run { period: run.period, members: positions_in(times, taken) })
    remove_each(edit free, run.members)
  }

  runs
}

fn positions_in(times: [Int], wanted: [Int]) -> List<Int> {
  proved require is_ascending(times)
    and is_ascending(wanted)
    and every time in wanted { times.has(time) }
  claim result.size == wanted.size
    and every at, position in result { times.get(position) == wanted[at] }
  claim is_ascending(result)

  wanted.map(time => Int(times.partition_point(other => other < time)))
}

fn remove_each(edit times: List<Int>, positions: [Int]) {
  proved require is_ascending(times) and are_five_or_more(positions, times.size)
  claim is_ascending(times) and every time in times { (old times).has(time) }
  claim every position in positions { not times.has((old times)[position]) }

  for at, position in reverse positions {
    invariant every kept in 0..(positions.get(at) else (old times).size) {
      times[kept] == (old times)[kept]
    }

    _ = times.remove(position)
  }
}

fn best_run_from(times: [Int], first: Int, precision: Int) -> Run? {
  proved require is_ascending(times) and 0 <= first < times.size and precision >= 0
  claim if result is some(kept) { is_run_of(kept, times) }

  var guesses = List<Int>()
  for time in times[first + 1..min(first + 1 + neighbors_tried, times.size)] {
    for beats in 1..=divisions_tried { guesses.push((time - times[first]) / beats) }
  }

  found = try most_surprising(times, first, guesses, precision)
  without_strays(times, whole_beat(times, found, precision), precision)
}

// A run may have only every few beats of a rhythm that wanders or is often missed, or may have
// stopped at an event that wandered. This takes in more events while that's more surprising.
fn whole_beat(times: [Int], found: Run, precision: Int) -> Run {
  proved require is_ascending(times) and is_run_of(found, times) and precision >= 0
  claim is_run_of(result, times)

  var run = found
  loop {
    var fuller: List<Run> = [carried_on(times, run, precision)]
    for parts in 1..=largest_factor {
      period = run.period / parts
      if period <= 2 * precision { break }

      // Every few beats may keep perfect time, while those between them have to wait for a frame.
      for slack in [leeway(times, run, period, precision), period / 10] {
        if filled_in(times, run, parts, slack) is some(filled) { fuller.push(filled) }
      }
    }

    run = improvement(times, run, fuller, precision) else return run
  }
}

// A fraction of a beat's period fits it too, and also fits any strays that fall on that fraction.
fn without_strays(times: [Int], found: Run, precision: Int) -> Run {
  proved require is_ascending(times) and is_run_of(found, times)
  claim is_run_of(result, times)

  var slower = List<Run>()
  for factor in 2..=largest_factor {
    if thinned(times, found, factor) is some(run) { slower.push(run) }
  }

  improvement(times, found, slower, precision) else found
}

// The most surprising of `others`, if it beats `run`.
fn improvement(times: [Int], run: Run, others: [Run], precision: Int) -> Run? {
  claim if result is some(best) { others.has(best) }

  best = try others.max_by(other => surprise(times, other, precision))
  if surprise(times, best, precision) > surprise(times, run, precision) { best } else { none }
}

// How far off a beat an event may be, going by how much the run's own events wander.
fn leeway(times: [Int], run: Run, period: Int, precision: Int) -> Int {
  min(window(times, run, precision), 2 * period / 5)
}

fn carried_on(times: [Int], run: Run, precision: Int) -> Run {
  proved require is_ascending(times) and is_run_of(run, times) and precision >= 0
  claim is_run_of(result, times)

  last = run.members.size - 1
  slack = leeway(times, run, run.period, precision)
  members = run.members[..last] + follow(times, run.members[last], run.period, slack, times.size)
  Run { period: mean_period(times, members, run.period), members }
}

// Divides each beat into `parts`, and adds the events that fall on those. It's none if none do.
fn filled_in(times: [Int], run: Run, parts: Int, slack: Int) -> Run? {
  proved require is_ascending(times) and is_run_of(run, times) and 0 < parts <= run.period
  claim if result is some(filled) { is_run_of(filled, times) }

  var members: List<Int> = [run.members[0]]
  for at in 1..run.members.size {
    invariant is_ascending(members) and members.size >= at
    invariant every member in members { 0 <= member <= run.members[at - 1] }

    (from, to) = (run.members[at - 1], run.members[at])
    beats = parts * beats_in(times[to] - times[from], run.period)
    members.append(on_beats_between(times, from, to, beats, slack))
    members.push(to)
  }

  if members.size == run.members.size { return none }
  Run { period: mean_period(times, members, run.period / parts), members }
}

// The events between two that are on a beat, if those two are so many `beats` apart.
fn on_beats_between(times: [Int], from: Int, to: Int, beats: Int, slack: Int) -> List<Int> {
  claim is_ascending(result) and every member in result { from < member < to }

  if to == from + 1 { return [] }
  var members = List<Int>(), latest = from
  for beat in 1..beats {
    invariant is_ascending(members) and from <= latest
    invariant every member in members { from < member <= latest and member < to }

    expected = times[from] + (times[to] - times[from]) * beat / beats
    next = from + nearest(times[from..to + 1], expected)
    if latest < next < to and (times[next] - expected).abs() <= slack {
      members.push(next)
      latest = next
    }
  }

  members
}

// The run on just one beat in every `factor`, if that keeps over two thirds of its events.
fn thinned(times: [Int], run: Run, factor: Size) -> Run? {
  proved require is_ascending(times) and is_run_of(run, times) and factor > 0
  claim if result is some(slower) { is_run_of(slower, times) }

  var phases = List.filled(factor, List<Int>()), beat = 0, latest = run.members[0]
  for at, member in run.members {
    invariant every phase in phases {
      is_ascending(phase) and every kept in phase { at > 0 and 0 <= kept <= run.members[at - 1] }
    }

    beat += beats_in(times[member] - times[latest], run.period)
    phases[beat % factor].push(member)
    latest = member
  }

  members = try phases.first_where(phase => 3 * phase.size > 2 * run.members.size)
  if members.size < fewest_events { return none }
  Run { period: mean_period(times, members, factor * run.period), members }
}

fn most_surprising(times: [Int], first: Int, guesses: [Int], precision: Int) -> Run? {
  proved require is_ascending(times) and 0 <= first < times.size and precision >= 0
  claim if result is some(kept) { is_run_of(kept, times) }

  // The more guesses there are in all, the more surprising a run has to be.
  var to_beat = (F64(times.size * neighbors_tried * divisions_tried) / false_runs).ln()
  var best: Run? = none
  for guess in guesses {
    run = settle(times, first, guess, precision) else continue
    score = surprise(times, run, precision)
    if score > to_beat { (best, to_beat) = (run, score) }
  }

  best
}

// A period that was guessed from one gap is rough, so this follows it, measures it and follows
// again.
fn settle(times: [Int], first: Int, guess: Int, precision: Int) -> Run? {
  proved require is_ascending(times) and 0 <= first < times.size and precision >= 0
  claim if result is some(kept) { is_run_of(kept, times) }

  if guess <= 2 * precision { return none }
  trial = follow(times, first, guess, tolerance(guess, precision), trial_size)
  if trial.size < fewest_events { return none }
  rough = Run { period: mean_period(times, trial, guess), members: trial }
  if surprise(times, rough, precision) < trial_score { return none }

  members = follow(times, first, rough.period, tolerance(rough.period, precision), times.size)
  if members.size < fewest_events { return none }
  Run { period: mean_period(times, members, rough.period), members }
}

fn mean_period(times: [Int], members: [Int], rough_period: Int) -> Int {
  proved require is_ascending(times) and are_five_or_more(members, times.size) and rough_period > 0
  claim result > 0

  gaps = gaps_between(times, members)
  prove every gap in gaps { 0 <= beats_in(gap, rough_period) <= gap }
  gaps.sum() / gaps.sum(gap => beats_in(gap, rough_period))
}

// An event may be off the beat by a twentieth of the period, or by the precision if that's more.
pub fn tolerance(period: Int, precision: Int) -> Int {
  min(max(period / 20, precision), period / 5)
}

spec fn is_on_beat(gap: Int, period: Int, slack: Int) -> Bool {
  any beats in 1..=most_beats { beats * period - slack <= gap <= beats * period + slack }
}

fn follow(times: [Int], first: Int, period: Int, slack: Int, limit: Int) -> List<Int> {
  proved require is_ascending(times) and 0 <= first < times.size and 0 <= slack < period
  claim result.size > 0 and is_ascending(result)
  claim every member in result { first <= member < times.size }

  var members: List<Int> = [first], latest = first
  while members.size < limit and next_on_beat(times, times[latest], period, slack) is some(next) {
    invariant is_ascending(members)
      and first <= latest < times.size
      and every member in members { first <= member <= latest }

    members.push(next)
    latest = next
  }

  members
}

fn next_on_beat(times: [Int], from: Int, period: Int, slack: Int) -> Int? {
  claim if result is some(next) { is_on_beat(times[next] - from, period, slack) }

  for beats in 1..=most_beats {
    expected = from + beats * period
    next = nearest(times, expected)
    if (times[next] - expected).abs() <= slack { return next }
  }

  none
}

fn nearest(times: [Int], time: Int) -> Int {
  after = min(times.partition_point(other => other < time), times.size - 1)
  if after > 0 and time - times[after - 1] < times[after] - time { after - 1 } else { after }
}

// The logarithm of the odds against random events, as dense as these, keeping time so well.
fn surprise(times: [Int], run: Run, precision: Int) -> F64 {
  gaps = gaps_between(times, run.members)
  density = F64(run.members[gaps.size] - run.members[0]) / F64(gaps.sum())
  chance_per_beat = F64(window(times, run, precision)) * density

  // One gap is no evidence, since the period was fitted to it.
  evidence = -F64(gaps.size - 1) * chance_per_beat.ln()

  // Missed beats give chance more ways to fit, so they count against a run.
  beats = gaps.sum(gap => beats_in(gap, run.period))
  evidence - log_ways_to_choose(gaps.size, beats)
}

// How wide a window around each beat the run's events fall in.
fn window(times: [Int], run: Run, precision: Int) -> Int {
  gaps = gaps_between(times, run.members)
  errors = gaps.map(gap => (gap - beats_in(gap, run.period) * run.period).abs())

  // Errors that are spread evenly over a window average a quarter of its width.
  4 * errors.sum() / (errors.size - 1) + precision
}

fn log_ways_to_choose(chosen: Int, total: Int) -> F64 {
  var sum = 0.0
  for at in 0..chosen { sum += (F64(total - at) / F64(at + 1)).ln() }
  sum
}

fn gaps_between(times: [Int], members: [Int]) -> List<Int> {
  List.filled_by(members.size - 1, at => times[members[at + 1]] - times[members[at]])
}

fn beats_in(gap: Int, period: Int) -> Int { (gap + period / 2) / period }
