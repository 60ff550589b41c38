import ./helpers { at_50_hz, drawn, finishing_at, spiked }
import ./rate { Centihertz, Rate, hertz }
import ./recording { Recording }

fn stutters_at_50_hz(recording: Recording) -> List<Stutter> {
  find_stutters(at_50_hz(recording), Pace.of(recording)).stutters
}

test "a spike makes one stutter, with its cause and its size" {
  // Frame 10 starts at 200 ms and is due by 220. Frames 10 to 14 finish at 262, 269, 276, 283 and
  // 292, so the ticks at 280 and 300 show frames 12 and 14.
  [stutter] = stutters_at_50_hz(spiked(40, [(10, 55, 7)])) else panic("there's one stutter")
  expect (stutter.start, stutter.end, stutter.freeze) == (220_000, 300_000, 80_000)
  expect stutter.cause == :processor and stutter.repeats() == 3 and stutter.skipped() == 3
}

test "hitches are one stutter if they're 200 ms apart, and two if they're further" {
  // The first hitch is over at 240 ms, and frame 21 is due by 440.
  expect stutters_at_50_hz(spiked(60, [(10, 20, 7), (21, 5, 45)])).size == 1
  expect stutters_at_50_hz(spiked(60, [(10, 20, 7), (22, 5, 45)])).size == 2
}

test "a stutter takes its cause from its longest freeze" {
  stutter = stutters_at_50_hz(spiked(60, [(10, 20, 7), (15, 5, 45), (22, 20, 7)]))[0]
  expect stutter.cause == :graphics and stutter.hitches[stutter.worst].held == 14
}

test "a skip with no late frame is put down to bunching" {
  found = stutters_at_50_hz(finishing_at([10, 30, 50, 58, 70, 90, 110, 130, 150]))
  expect found.map(stutter => stutter.cause) == [:bunching]
}

test "stutters never overlap, and their hitches match the screen" (
  timings: List<(u16, u16, u16)>,
  centihertz: Centihertz,
) {
  display = Display { recording: drawn(timings), rate: Rate { centihertz } }
  pace = Pace.of(display.recording)
  Found { stutters: found, judder } = find_stutters(display, pace)
  for at in 1..found.size { expect found[at - 1].end < found[at].start }
  for hitch in found.flat_map(stutter => stutter.hitches) + judder {
    for tick in hitch.from_tick..hitch.to_tick { expect display.frame_at(tick) == hitch.held }
    expect display.frame_at(hitch.to_tick) == hitch.next
    if miss_of(display, pace, hitch) is some(miss) { expect miss.share(miss.cause()) > 0 }
  }
}

// A game that's this many thousandths off such a display slips more than once a second.
type Hertz = Int where 50 <= it <= 240
type Drift = Int where 25 <= it <= 90

test "however often a game slips, its stutters are its freezes and nothing else" (
  rate: Hertz,
  drift: Drift,
  is_fast: Bool,
  gaps: List<u8>,
) {
  gpu = hertz(rate).interval() * (if is_fast { 1000 - drift } else { 1000 + drift }) / 1000
  var recording = Recording(millisecond, gpu), freezes = List<Int>()
  for gap in gaps {
    for _ in 0..rate / 3 + gap { recording.add(recording.next_start(), millisecond, gpu) }
    freezes.push(recording.frames.size)
    recording.add(recording.next_start(), 100 * millisecond, gpu)
  }

  for _ in 0..6 * rate { recording.add(recording.next_start(), millisecond, gpu) }
  found = find_stutters(Display { recording, rate: hertz(rate) }, Pace.of(recording)).stutters
  expect found.map(stutter => stutter.worst_hitch().held + 1) == freezes
}

type Spacing = Int where 2 <= it <= 30

test "however often a game spikes, each long freeze is a stutter of its own" (
  rate: Hertz,
  spacing: Spacing,
  gaps: List<u8>,
) {
  // The freezes are at least two seconds apart, and each takes a spike's place.
  tick = hertz(rate).interval()
  var recording = Recording(millisecond, tick), freezes = List<Int>()
  for gap in gaps {
    for spikes_left in reverse 0..=2 * rate / spacing + gap {
      for _ in 1..spacing { recording.add(recording.next_start(), millisecond, tick) }
      if spikes_left == 0 { freezes.push(recording.frames.size) }
      recording.add(
        recording.next_start(),
        millisecond,
        (if spikes_left == 0 { 30 } else { 5 }) * tick,
      )
    }
  }

  found = find_stutters(Display { recording, rate: hertz(rate) }, Pace.of(recording)).stutters
  long = found.filter(stutter => stutter.freeze > 20 * tick)
  expect long.map(stutter => stutter.worst_hitch().held + 1) == freezes
}

// The rules in README.md, worked out slowly. For each hitch, this gives the number of its stutter,
// or none if it's judder.
fn model(found: [Hitch], rate: Rate) -> List<Int?> {
  var owners = List<Int?>(), count = 0
  for at, hitch in found {
    var first = at, last = at
    while first > 0 and is_within(found[first - 1], found[first], 1000, rate) { first -= 1 }
    while last + 1 < found.size and is_within(found[last], found[last + 1], 1000, rate) {
      last += 1
    }

    ticks = found[last].to_tick - min(found[first].due_tick, found[first].to_tick)
    is_rough = ticks * 100 > 3 * rate.centihertz

    leader = found[..at].find_last_where(earlier => earlier.is_spike or not is_rough)
    if leader is some(earlier) and is_within(found[earlier], hitch, 200, rate) {
      owners.push(owners[earlier])
    } else if is_rough and not hitch.is_spike {
      owners.push(none)
    } else {
      owners.push(count)
      count += 1
    }
  }

  owners
}

fn is_within(earlier: Hitch, later: Hitch, milliseconds: Int, rate: Rate) -> Bool {
  (min(later.due_tick, later.to_tick) - earlier.to_tick) * 100_000 <= milliseconds * rate.centihertz
}

// At about 10 Hz, these few ticks often fall right on each of the three limits.
type Gap = Int where 1 <= it <= 11
type Lateness = Int where 0 <= it <= 3

test "hitches are divided into stutters and judder as a slow model divides them" (
  steps: List<(Gap, Lateness, Bool)>,
) {
  rate = Rate { centihertz: each(1000, 1099, 1500) }
  var found = List<Hitch>(), to_tick = 0
  for held, (gap, lateness, is_slow) in steps {
    due_tick = to_tick + gap
    to_tick = due_tick + lateness
    is_spike = is_slow and lateness > 0
    found.push(Hitch { held, next: held + 1, from_tick: due_tick - 1, due_tick, to_tick, is_spike })
  }

  (groups, judder) = divide(found, rate)
  owners = model(found, rate)
  expect judder == found.filter(hitch => owners[hitch.held] is none)
  expect groups.sum(members => members.size) + judder.size == found.size
  for at, members in groups {
    expect members == found.filter(hitch => owners[hitch.held] == at)
  }
}
