import random

// These times are in milliseconds, and precise to a tick of 60 Hz.
fn runs_in(times: [Int]) -> List<(Int, Int)> {
  find_runs(times.sorted(), 17).map(run => (run.period, Int(run.members.size)))
}

fn beat(first: Int, period: Int, count: Size) -> List<Int> {
  List.filled_by(count, at => first + at * period)
}

// Stutters are always over 200 ms apart, and otherwise these come at random.
fn noise(seed: Int, mean_gap: F64, count: Int) -> List<Int> {
  var rng = random.new(seed), times = List<Int>(), time = 0
  for _ in 0..count {
    time += 201 + (-mean_gap * (1.0 - rng.float()).ln()).to_int_clamped(0, 100_000_000)
    times.push(time)
  }

  times
}

test "five events on a beat are a run, and four aren't" {
  expect runs_in(beat(100, 2000, 5)) == [(2000, 5)]
  expect runs_in(beat(100, 2000, 4)).is_empty() and runs_in([]).is_empty()
}

test "a run names just the events that are on its beat" {
  times = [0, 700, 5000, 10_000, 12_100, 15_000, 20_000, 25_000]
  expect find_runs(times, 17) == [Run { period: 5000, members: [0, 2, 3, 5, 6, 7] }]
}

test "a run carries on over missed beats, even right after its start, but not over eight" {
  expect runs_in([0] + beat(9000, 3000, 10)) == [(3000, 11)]
  expect runs_in(beat(0, 3000, 6) + beat(39_000, 3000, 2)) == [(3000, 8)]
  expect runs_in(beat(0, 3000, 6) + beat(42_000, 3000, 2)) == [(3000, 6)]
}

test "a beat that's often missed isn't mistaken for several slower ones" {
  var rng = random.new(each(0..10)), times = beat(0, 20_000, 2)
  for time in beat(40_000, 20_000, 150) {
    if rng.chance(0.65) { times.push(time + rng.below(200)) }
  }

  expect runs_in(times).map(run => run.1) == [times.size]
}

test "a beat with long pauses isn't mistaken for slower ones that bridge them" {
  (count, cycle) = each((9, 360_000), (12, 420_000))
  spells = List.filled_by(8, spell => beat(spell * cycle, 20_000, count))
  expect runs_in(spells.flat_map(times => times)) == [(20_000, 8 * count)]
}

test "a beat that wanders a little is still a run" {
  var rng = random.new(1)
  [(period, size)] =
    runs_in(beat(500, 8000, 100).map(time => time + rng.below(300))) else panic("there's one run")
  expect size == 100 and 7990 <= period <= 8010
}

test "two beats are told apart, and from the noise around them" {
  runs = runs_in(beat(1000, 7000, 200) + beat(3300, 31_000, 45) + noise(each(0..5), 30_000.0, 40))
  expect runs == [(7000, 200), (31_000, 45)]
}

test "random events seldom make a run, however many there are" {
  (count, mean_gap) = each((8, 60_000.0), (40, 20_000.0), (300, 3000.0), (300, 400.0))
  fooled =
    List.filled_by(50, seed => runs_in(noise(seed, mean_gap, count))).count(runs => runs.size > 0)
  expect fooled <= 1
}

test "an event is on the beat if it's off by a twentieth of the period, or by a tick" {
  // A short run may be more surprising without such an event, so this one is long.
  (period, error, size) = each((2000, 100, 61), (2000, 101, 60), (250, 17, 61), (250, 18, 60))
  last = 60 * period + error * each(-1, 1)
  expect runs_in(beat(0, period, 60) + [last]).map(run => run.1) == [size]
}

test "one event that's a little off the beat doesn't halve the period" {
  expect runs_in(beat(0, 2000, 10) + [each(19_900, 20_100)]) == [(2000, 10)]
}

test "whichever event is off the beat, and by however much, a run has the beat's period" {
  (period, count) = (each(600, 2000, 300_000), each(6, 8, 12, 20))
  for stray in 0..count {
    for thousandths in [-100, -50, -30, -10, 5, 20, 40, 50, 70] {
      var times = beat(0, period, count)
      times[stray] += period * thousandths / 1000
      for (found, _) in runs_in(times) { expect 20 * (found - period).abs() <= period }
    }
  }
}

test "a beat of only a few ticks is found once it has gone on for long enough" {
  expect find_runs(beat(0, 300, 12), 34).map(run => (run.period, Int(run.members.size)))
    == [(300, 12)]
}

test "a timer that has to wait for a frame isn't taken for slower ones" {
  // The game runs at 30 fps. At 422 ms, every third beat keeps almost perfect time.
  period = each(422, 426)
  times = beat(0, period, 200).map(time => (time * 30).ceil_div(1000) * 1000 / 30)
  expect runs_in(times) == [(period, 200)]
}

test "a stray event on a half beat doesn't halve the period" {
  expect runs_in([0] + beat(1000, 2000, 10)) == [(2000, 10)]
}

// A hundred beats of a timer. Each comes up to `wander` late, and shows with the chance `kept`. A
// timer that `restarts` counts each period from the beat before, however late that was.
fn timer(edit rng: random.Rng, period: Int, wander: Int, kept: F64, restarts: Bool) -> List<Int> {
  var times = List<Int>(), due = period
  for _ in 0..100 {
    time = due + rng.below(wander + 1)
    if rng.chance(kept) { times.push(time) }
    due = period + (if restarts { time - wander / 2 } else { due })
  }

  times
}

test "a timer is given its own period, though it wanders, misses beats and has strays among it" {
  (period, restarts) = (each(2000, 45_000), each(false, true))
  (percent, kept) = each((0, 1.0), (8, 1.0), (15, 1.0), (1, 0.8), (8, 0.8), (1, 0.5))
  for seed in 0..20 {
    var rng = random.new(seed)
    var times = timer(edit rng, period, period * percent / 100, kept, restarts)
    planted = times.size

    // Strays mislead most when they fall on a half or a third of a beat.
    for _ in 0..seed % 4 {
      stray = rng.below(100) * period + period / (2 + rng.below(2))
      if not times.has(stray) { times.push(stray) }
    }

    runs = runs_in(times)
    expect runs.filter(run => 20 * (run.0 - period).abs() > period) == []
    expect 10 * runs.sum(run => run.1) >= 9 * planted
  }
}

test "a long beat is one run, even if it wanders by a quarter of its period" {
  var rng = random.new(each(0..10))
  runs = runs_in(timer(edit rng, 2000, 500, 1.0, false))
  expect runs is [(period, size)] and 1990 <= period <= 2010 and size >= 95
}

test "a beat is found from its start, though its first five events are too few to tell" {
  // At 10 Hz, five events 250 ms apart could well be chance.
  expect find_runs(beat(0, 250, 40), 100).map(run => (run.period, Int(run.members.size)))
    == [(250, 40)]
}
