import ./helpers { Spells, at_50_hz, finishing_at, played }
import ./rate { Centihertz, Rate, hertz }

fn hitches_at_50_hz(finishes: [Int]) -> List<Hitch> {
  recording = finishing_at(finishes)
  find_hitches(at_50_hz(recording), Pace.of(recording))
}

fn steady(first: Int, interval: Int, count: Size) -> List<Int> {
  List.filled_by(count, index => first + index * interval)
}

// When the frames finish, given each spell's interval and how many frames it has.
fn paced(spells: [(Int, Int)]) -> List<Int> {
  var finishes = List<Int>(), time = 0
  for (interval, count) in spells {
    for _ in 0..count {
      time += interval
      finishes.push(time)
    }
  }

  finishes
}

test "a steady game has no hitches, unless it just misses its display's rate" {
  (interval, rate) = (each(4, 10, 20, 25, 50), each(30, 50, 60, 75, 120, 144, 240))
  recording = finishing_at(steady(5, interval, 300))
  found = find_hitches(Display { recording, rate: hertz(rate) }, Pace.of(recording))

  // At 250 fps, a 240 Hz display has to skip one frame in 25.
  expect found.size == (if (interval, rate) == (4, 240) { 12 } else { 0 })
}

test "a freeze, and the skip that catches up, are one hitch" {
  hitches = hitches_at_50_hz([10, 30, 50, 105, 115, 130, 150, 170, 190])
  expect hitches
    == [Hitch { held: 2, next: 4, from_tick: 3, due_tick: 4, to_tick: 6, is_spike: true }]
  expect hitches[0].repeats() == 2 and hitches[0].skipped() == 1
}

test "a skip is a hitch even if nothing was late" {
  hitches = hitches_at_50_hz([10, 30, 50, 58, 70, 90, 110, 130, 150])
  expect hitches
    == [Hitch { held: 1, next: 3, from_tick: 2, due_tick: 3, to_tick: 3, is_spike: false }]
}

test "a game at half the refresh rate may hold each frame for two ticks, but not three" {
  hitches = hitches_at_50_hz([10, 50, 90, 150, 190, 230, 270])
  expect hitches
    == [Hitch { held: 2, next: 3, from_tick: 5, due_tick: 7, to_tick: 8, is_spike: false }]
}

test "a game that's just too slow hitches each time it falls a tick behind" {
  expect hitches_at_50_hz(steady(10, 21, 60)).map(hitch => hitch.held) == [10, 30, 50]
}

test "a lasting change of pace is no hitch" {
  expect hitches_at_50_hz(steady(5, 5, 800) + steady(4040, 40, 800)).is_empty()
}

test "a change of pace that lasts 480 frames is no hitch, wherever it begins" (lead: u8) {
  (usual, changed) = each((20, 60), (60, 20), (20, 5), (5, 20))
  expect hitches_at_50_hz(paced([(usual, 480 + Int(lead)), (changed, 480), (usual, 480)]))
    .is_empty()
}

test "a freeze among steady frames is the one hitch, however slowly the game runs around them" (
  lead: u8,
  margins: (u8, u8),
  slowdowns: (u8, u8),
  extra: u8,
) {
  // The game runs at 20 ms a frame for 24 frames or more on each side of the freeze.
  before = [(20 + 20 * Int(slowdowns.0), 480 + Int(lead)), (20, 24 + Int(margins.0))]
  after = [(20, 24 + Int(margins.1)), (20 + 20 * Int(slowdowns.1), 480)]
  found = hitches_at_50_hz(paced(before + [(80 + 20 * Int(extra), 1)] + after))
  expect found.map(hitch => (hitch.next, hitch.is_spike)) == [(before.sum(spell => spell.1), true)]
}

test "a spike in the very last frame is found" {
  expect hitches_at_50_hz(steady(10, 20, 240) + [5000]).map(hitch => hitch.held) == [239]
}

test "60 fps may hold a frame for as many ticks as it needs" {
  expect [30, 60, 75, 120, 144, 240].map(rate => allowance(16_667, hertz(rate).interval()))
    == [1, 1, 2, 2, 3, 5]
}

test "a late frame is a spike only if it takes over one and a half usual intervals" {
  (finish, is_spike) = each((225, false), (226, true))
  hitches = hitches_at_50_hz(steady(15, 20, 10) + steady(finish, 20, 10))
  expect hitches.map(hitch => hitch.is_spike) == [is_spike]
}

test "a slow frame that still makes its tick is no spike" {
  hitches = hitches_at_50_hz(steady(2, 20, 10) + [216] + steady(219, 20, 10))
  expect hitches.map(hitch => hitch.is_spike) == [false]
}

test "near a change of pace, a spike is judged by the slower pace, as its deadline is" {
  // Frames come every 20 ms until 8 seconds in, and every 40 ms from a little after that.
  (finish, is_spike) = each((8055, false), (8056, true))
  hitches = hitches_at_50_hz(steady(15, 20, 400) + steady(finish, 20, 80) + steady(9675, 40, 240))
  expect hitches.map(hitch => hitch.is_spike) == [is_spike]
}

// The cases come in pairs, one on each side of a limit: the tenth, the fiftieth and the 40%.
test allowance {
  1100, 1000 => 1
  1101, 1000 => 2
  2020, 1000 => 2
  2021, 1000 => 3
  4999, 1000 => 6
  5000, 1000 => 7
}

test "a game at twice the refresh rate may skip every other frame, but not two in a row" {
  hitches = hitches_at_50_hz(steady(5, 10, 10) + [98] + steady(105, 10, 10))
  expect hitches
    == [Hitch { held: 7, next: 10, from_tick: 4, due_tick: 5, to_tick: 5, is_spike: false }]
}

// Watches the screen tick by tick, and returns each frame that appears, with its tick.
fn appearances(display: Display) -> List<(Int, Int)> {
  var seen = List<(Int, Int)>()
  for tick in 0..display.end_tick() {
    frame = display.frame_at(tick) else continue
    if seen.last().map(last => last.0) != frame { seen.push((frame, tick)) }
  }

  seen
}

// README.md's limit, found by counting up to it.
fn most_units(usual: Int, unit: Int) -> Int {
  if usual * 100 <= unit * 110 { return 1 }
  var count = 1
  while (count * 100 + 2) * unit < usual * 100 or (count + 1) * unit * 100 <= usual * 140 {
    count += 1
  }

  count
}

test "the hitches are just the long holds and jumps that someone watching the screen finds" (
  spells: Spells,
  centihertz: Centihertz,
) {
  display = Display { recording: played(spells), rate: Rate { centihertz } }
  (frames, pace) = (display.recording.frames, Pace.of(display.recording))
  (seen, tick) = (appearances(display), 100_000_000 / centihertz)
  var expected = List<Hitch>()
  for at in 1..seen.size {
    ((held, from_tick), (next, to_tick)) = (seen[at - 1], seen[at])
    (shortest, longest) = pace.intervals_near(held)
    due_tick = from_tick + most_units(longest, tick)
    wait = frames[held + 1].finish() - frames[held].finish()
    is_spike = to_tick > due_tick and wait * 100 > longest * 150
    if to_tick > due_tick or next - held > most_units(tick, max(shortest, 1)) {
      expected.push(Hitch { held, next, from_tick, due_tick, to_tick, is_spike })
    }
  }

  expect find_hitches(display, pace) == expected
}
