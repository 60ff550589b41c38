import ./blame { miss_of }
import ./helpers { drawn, finishing_at, quick_spikes, rows_of, spiked }
import ./rate { Centihertz, Rate, hertz }
import ./recording { Recording }
import ./timings

fn found_at(recording: Recording, rate: Int) -> Found {
  find_stutters(Display { recording, rate: hertz(rate) }, Pace.of(recording))
}

fn stutters_at_50_hz(recording: Recording) -> List<Stutter> { found_at(recording, 50).stutters }

test "a spike makes one stutter, with its cause and its size" {
  // Frame 10 starts at 200 ms and is due by 220. Frames 10 to 14 finish at 262, 269, 276, 283 and
  // 292, so the ticks at 280 and 300 show frames 12 and 14.
  [stutter] = stutters_at_50_hz(spiked(40, [(10, 55, 7)])) else panic("there's one stutter")
  expect (stutter.start, stutter.end, stutter.freeze) == (220_000, 300_000, 80_000)
  expect stutter.cause == :processor and stutter.repeats() == 3 and stutter.skipped() == 3
}

test "hitches are one stutter if they're 200 ms apart, and two if they're further" {
  // The first hitch is over at 240 ms, and frame 21 is due by 440.
  expect stutters_at_50_hz(spiked(60, [(10, 20, 7), (21, 5, 45)])).size == 1
  expect stutters_at_50_hz(spiked(60, [(10, 20, 7), (22, 5, 45)])).size == 2
}

test "a stutter takes its cause from its longest freeze" {
  stutter = stutters_at_50_hz(spiked(60, [(10, 20, 7), (15, 5, 45), (22, 20, 7)]))[0]
  expect stutter.cause == :graphics and stutter.hitches[stutter.worst].held == 14
}

test "a skip with no late frame is put down to bunching" {
  found = stutters_at_50_hz(finishing_at([10, 30, 50, 58, 70, 90, 110, 130, 150]))
  expect found.map(stutter => stutter.cause) == [:bunching]
}

test "quick spikes that go on and on are a stutter each, and so is each freeze among them" {
  recording = quick_spikes(6000)
  found = found_at(recording, 60)
  long = found.stutters.filter(stutter => stutter.freeze != 50_000)
  expect found.stutters.size == 609 and found.judder.is_empty()
  expect long.map(stutter => stutter.freeze) == List.filled(9, 216_666)
  expect long[0].start == 11_016_666
}

// Each stutter's start and freeze in milliseconds, and its repeats.
fn outline(text: Str, rate: Int) -> List<(Int, Int, Int)> {
  recording = timings.parse(text).recording
  found = found_at(recording, rate).stutters
  found.map(stutter => (stutter.start / 1000, stutter.freeze / 1000, stutter.repeats()))
}

test "spikes with no gap between them are divided where a freeze more than doubles" {
  expect outline(rows_of(1200, "5,20", [(451, 510, "5,60")]), 50) == [(9040, 60, 120)]
  text = rows_of(1200, "5,20", [(451, 510, "5,60"), (471, 471, "5,120"), (491, 491, "5,140")])
  expect outline(text, 50) == [(9040, 120, 83), (11_500, 140, 44)]
}

test "eight ticks are just twice four, though at 60 Hz they round to a microsecond more" {
  (row, count) = each(("5,133.333", 1), ("5,150", 2))
  text = rows_of(1200, "5,16.667", [(451, 500, "5,66.667"), (471, 471, row)])
  expect outline(text, 60).size == count
}

test "stutters never overlap, and their hitches match the screen" (
  timings: List<(u16, u16, u16)>,
  centihertz: Centihertz,
) {
  display = Display { recording: drawn(timings), rate: Rate { centihertz } }
  pace = Pace.of(display.recording)
  Found { stutters: found, judder } = find_stutters(display, pace)
  for at in 1..found.size { expect found[at - 1].end < found[at].start }
  for hitch in found.flat_map(stutter => stutter.hitches) + judder {
    for tick in hitch.from_tick..hitch.to_tick { expect display.frame_at(tick) == hitch.held }
    expect display.frame_at(hitch.to_tick) == hitch.next
    if miss_of(display, pace, hitch) is some(miss) { expect miss.share(miss.cause()) > 0 }
  }
}

// A game that's this many thousandths off such a display slips more than once a second.
type Hertz = Int where 50 <= it <= 240
type Drift = Int where 25 <= it <= 90

test "however often a game slips, its stutters are its freezes and nothing else" (
  rate: Hertz,
  drift: Drift,
  is_fast: Bool,
  gaps: List<u8>,
) {
  gpu = hertz(rate).interval() * (if is_fast { 1000 - drift } else { 1000 + drift }) / 1000
  var recording = Recording(millisecond, gpu), freezes = List<Int>()
  for gap in gaps {
    for _ in 0..rate / 3 + gap { recording.add(recording.next_start(), millisecond, gpu) }
    freezes.push(recording.frames.size)
    recording.add(recording.next_start(), 100 * millisecond, gpu)
  }

  for _ in 0..6 * rate { recording.add(recording.next_start(), millisecond, gpu) }
  found = found_at(recording, rate).stutters
  expect found.map(stutter => stutter.worst_hitch().held + 1) == freezes
}

type Spacing = Int where 2 <= it <= 30
type Gaps = List<u8> where it.size <= 8

test "however often a game spikes, each long freeze is a stutter of its own" (
  rate: Hertz,
  spacing: Spacing,
  gaps: Gaps,
) {
  // The freezes are at least two seconds apart, and each takes a spike's place.
  tick = hertz(rate).interval()
  var recording = Recording(millisecond, tick), freezes = List<Int>()
  for gap in gaps {
    for spikes_left in reverse 0..=2 * rate / spacing + gap {
      for _ in 1..spacing { recording.add(recording.next_start(), millisecond, tick) }
      if spikes_left == 0 { freezes.push(recording.frames.size) }
      recording.add(
        recording.next_start(),
        millisecond,
        (if spikes_left == 0 { 30 } else { 5 }) * tick,
      )
    }
  }

  found = found_at(recording, rate).stutters
  long = found.filter(stutter => stutter.freeze > 20 * tick)
  expect long.map(stutter => stutter.worst_hitch().held + 1) == freezes
}

// The rules in README.md, worked out slowly. For each hitch, this gives the number of its stutter,
// or none if it's judder.
fn model(found: [Hitch], rate: Rate) -> List<Int?> {
  undivided = undivided_model(found, rate)
  var owners = List<Int?>(), count = 0
  for at, hitch in found {
    if undivided[at] is none {
      owners.push(none)
      continue
    }

    whole = found.filter(other => undivided[other.held] == undivided[at])
    before = whole.filter(other => other.held < at)
    spike_freezes = before.filter(other => other.is_spike).map(other => other.repeats() + 1)
    is_apart = before.all(other => not is_within(other, hitch, 50, rate))
    is_larger = spike_freezes.last() is some(freeze) and hitch.repeats() + 1 > 2 * freeze
    is_cut = is_long(whole, rate) and hitch.is_spike and (is_apart or is_larger)
    if before.is_empty() or is_cut { count += 1 }
    owners.push(count - 1)
  }

  owners
}

// The same, before long stutters are divided.
fn undivided_model(found: [Hitch], rate: Rate) -> List<Int?> {
  var owners = List<Int?>(), count = 0
  for at, hitch in found {
    var first = at, last = at
    while first > 0 and is_within(found[first - 1], found[first], 1000, rate) { first -= 1 }
    while last + 1 < found.size and is_within(found[last], found[last + 1], 1000, rate) {
      last += 1
    }

    is_rough = is_long(found[first..last + 1], rate)
    leader = found[..at].find_last_where(earlier => earlier.is_spike or not is_rough)
    if leader is some(earlier) and is_within(found[earlier], hitch, 200, rate) {
      owners.push(owners[earlier])
    } else if is_rough and not hitch.is_spike {
      owners.push(none)
    } else {
      owners.push(count)
      count += 1
    }
  }

  owners
}

fn is_long(run: [Hitch], rate: Rate) -> Bool {
  (run[run.size - 1].to_tick - min(run[0].due_tick, run[0].to_tick)) * 100 > 3 * rate.centihertz
}

fn is_within(earlier: Hitch, later: Hitch, milliseconds: Int, rate: Rate) -> Bool {
  (min(later.due_tick, later.to_tick) - earlier.to_tick) * 100_000 <= milliseconds * rate.centihertz
}

// At about 10 Hz, these few ticks often fall right on each of the three limits.
type Gap = Int where 1 <= it <= 11
type Lateness = Int where 0 <= it <= 3

test "hitches are divided into stutters and judder as a slow model divides them" (
  steps: List<(Gap, Lateness, Bool)>,
) {
  widened = steps.map(((gap, lateness, is_slow)) => (Int(gap), Int(lateness), is_slow))
  compare_with_model(widened, Rate { centihertz: each(1000, 1099, 1500) })
}

// At these rates, such gaps keep a stutter going, and fall on each side of 50 ms.
type ShortGap = Int where 1 <= it <= 3
type LongLateness = Int where 0 <= it <= 9

test "long stutters are divided as a slow model divides them" (
  steps: List<(ShortGap, LongLateness, u8)>,
) {
  mostly_spikes = steps.map(((gap, lateness, kind)) => (Int(gap), Int(lateness), kind % 8 != 7))
  compare_with_model(mostly_spikes + mostly_spikes, Rate { centihertz: each(2000, 3999, 4000) })
}

// Each step gives a hitch's gap and lateness in ticks, and whether its frame was slow.
fn compare_with_model(steps: [(Int, Int, Bool)], rate: Rate) {
  var found = List<Hitch>(), to_tick = 0
  for held, (gap, lateness, is_slow) in steps {
    due_tick = to_tick + gap
    to_tick = due_tick + lateness
    is_spike = is_slow and lateness > 0
    found.push(Hitch { held, next: held + 1, from_tick: due_tick - 1, due_tick, to_tick, is_spike })
  }

  (bursts, judder) = find_bursts(found, rate)
  groups = divide(bursts, rate)
  owners = model(found, rate)
  expect judder == found.filter(hitch => owners[hitch.held] is none)
  expect groups.sum(members => members.size) + judder.size == found.size
  for at, members in groups {
    expect members == found.filter(hitch => owners[hitch.held] == at)
  }
}
