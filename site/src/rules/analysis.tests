import ./helpers {
  Spells, analyzed, at_50_hz, long_and_short_freezes, nine_freezes, played, rows_of, spiked,
}
import ./rate { Centihertz, hertz }
import ./recording { Recording }
import ./timings

// How many stutters, patterns and hitches of judder some timings have at a refresh rate.
fn counts(text: Str, rate: Int) -> (Int, Int, Int) {
  analysis = analyzed(timings.parse(text).recording, hertz(rate))
  (analysis.stutters.size, analysis.patterns.size, analysis.judder.size)
}

test "a game that's a little too slow or too fast has its freezes found among its judder" {
  expect counts(nine_freezes(5500, "18.2"), 60) == (9, 1, 496)
  expect counts(nine_freezes(5500, "18.2"), 120) == (9, 1, 0)
  expect counts(nine_freezes(5800, "17.2"), 60) == (9, 1, 182)
  expect counts(nine_freezes(6500, "15.3"), 60) == (9, 1, 522)
  expect counts("5,18.2\n".repeat(5500), 60) == (0, 0, 506)
}

test "slips are stutters if they last 2.96 s, and judder if they last 3.38 s" {
  expect counts("5,21\n".repeat(160), 50) == (8, 1, 0)
  expect counts("5,21\n".repeat(180), 50) == (0, 0, 9)
}

test "quick spikes are one stutter if they last 2.88 s, and a pattern if they last 3.1 s" {
  (spikes, stutters, length) = each((14, 1, 2_880_000), (15, 15, 3_100_000))
  text = rows_of(1200, "5,7", List.filled_by(spikes, at => (606 + 10 * at, 606 + 10 * at, "28,7")))
  recording = timings.parse(text, cap: hertz(50)).recording
  analysis = analyzed(recording, hertz(50))
  expect analysis.stutters.size == stutters
  expect analysis.stutters[stutters - 1].end - analysis.stutters[0].start == length
  expect analysis.patterns.map(it => "{it.cause.name} {it.period} ×{it.members.size}").join(", ")
    == (if stutters == 1 { "" } else { "processor 220000 ×15" })
}

test "each awaited frame leads to its hitch, whether that's in a stutter or is judder" (
  slow: List<(u8, Bool)>,
) {
  slips = List.filled_by(8, at => (10 + at * 30, 5, 16))
  recording =
    spiked(260, slow.map(((at, is_long)) => (Int(at), 5, if is_long { 45 } else { 16 })) + slips)
  (display, pace) = (at_50_hz(recording), Pace.of(recording))
  (analysis, found) = (analyze(display, pace), hitches.find_hitches(display, pace))
  for frame in 0..260 {
    expect analysis.locate(frame).map(((owner, at)) => analysis.hitches_of(owner)[at])
      == found.first_where(hitch => hitch.held < frame <= hitch.next)
  }
}

test "a click picks the longest hitch within reach, and judder only if no stutter is near" {
  // Frame 124 judders from 2500 to 2540 ms, and frames 149 and 199 freeze from 3000 and 4000 ms.
  slips = List.filled_by(9, at => (50 + at * 25, 5, 16))
  recording = spiked(500, [(150, 55, 7), (200, 75, 7)] + slips)
  analysis = analyzed(recording, hertz(50))
  for (time, reach, held) in [
    (2990, 10, 149), (2989, 10, -1), (2550, 10, 124), (2551, 10, -1), (2520, 480, 149),
    (3000, 1000, 199), (2300, 300, 124),
  ] {
    found = analysis.hitch_near(:all, hertz(50), time * 1000, reach * 1000)
    expect (found?.held else -1) == held
  }
}

test "a freeze is a stutter, though a loading screen comes four seconds after it" {
  (play, freeze, loading) = ("5,20\n", "5,100\n", "5,100\n".repeat(240))
  expect counts(play.repeat(1239) + freeze + play.repeat(200) + loading, 50) == (1, 0, 0)
}

type FrameMilliseconds = Int where 4 <= it <= 40
type Factor = Int where 2 <= it <= 6

test "a game that spends seconds at half its pace or less is never called smooth" (
  usual: FrameMilliseconds,
  factor: Factor,
  extra: u8,
  position: u16,
  centihertz: Centihertz,
) {
  // The drop lasts over two seconds without its first and last twelve frames. It's a fifth of the
  // session, and may come anywhere in it.
  slow_count = 2000 / (factor * usual) + 25 + extra
  usual_count = 4 * factor * slow_count
  before = each(0, position % usual_count, usual_count)
  (play, drop) = ("1,{usual}\n", "1,{factor * usual}\n".repeat(slow_count))
  recording =
    timings.parse(play.repeat(before) + drop + play.repeat(usual_count - before)).recording
  analysis = analyzed(recording, Rate { centihertz })
  expect analysis.verdict() != :smooth
}

type Hundredths = Int where 101 <= it <= 189

test "a steady game whose frames stay for one tick or two by turns is never called smooth" (
  hundredths_of_a_tick: Hundredths,
  centihertz: Centihertz,
) {
  rate = Rate { centihertz }
  gpu = rate.interval() * hundredths_of_a_tick / 100
  var recording = Recording(100, gpu)
  for _ in 0..600 { recording.add(recording.next_start(), 100, gpu) }
  analysis = analyzed(recording, rate)
  expect 0 < analysis.tally.repeats < 600
  expect analysis.verdict() != :smooth
}

fn verdict_at_50_hz(row: Str) -> Verdict {
  recording = timings.parse("{row}\n".repeat(500)).recording
  analyzed(recording, hertz(50)).verdict()
}

test verdict_at_50_hz {
  "5,20"     => :smooth
  "5,22"     => :judders
  "5,22.001" => :runs_unevenly
  "5,22.1"   => :runs_unevenly
  "5,37.9"   => :runs_unevenly
  "5,37.999" => :runs_unevenly
  "5,38"     => :smooth
}

test "a freeze that's just as long as the limit is left, and it isn't rounded first" {
  // The long freezes last 4 ticks at 50 Hz. At 60 Hz eight last 5, and three last 4. At 50.01 Hz
  // they last 79.984 ms, which the list shows as 80.0, and the ticks drift into one more slip.
  (centihertz, limit, left, hidden) = each(
    (5000, 40, 16, 0),
    (5000, 41, 11, 5),
    (5000, 80, 11, 5),
    (5000, 81, 0, 16),
    (6000, 83, 8, 5),
    (6000, 84, 0, 13),
    (5001, 79, 11, 6),
    (5001, 80, 0, 17),
  )
  recording = timings.parse(long_and_short_freezes()).recording
  analysis = analyzed(recording, Rate { centihertz })
  expect (analysis.left(:all, limit).size, analysis.hidden_count(limit)) == (left, hidden)
}

type ShortLimit = Int where 1 <= it <= 300

test "the stutters that are left are those whose ticks add up to the limit" (
  spells: Spells,
  centihertz: Centihertz,
  limit: ShortLimit,
) {
  recording = played(spells)
  analysis = analyzed(recording, Rate { centihertz })
  var left = List<Int>(), hidden = 0
  for at, stutter in analysis.stutters {
    ticks = stutter.worst_hitch().repeats() + 1
    if ticks * 100_000 < limit * centihertz { hidden += 1 } else { left.push(at) }
  }

  expect analysis.left(:all, limit) == left and analysis.hidden_count(limit) == hidden
  expect (analysis.verdict(limit: limit) == :stutters(left.size)) == (left.size > 0)
  expect (analysis.verdict(limit: limit) == :smooth) == (analysis.verdict() == :smooth)
  expect analysis.left(:all, none).size == analysis.stutters.size
}

type PercentOver = Int where 1 <= it <= 30

test "a freeze that's recorded behind a long queue for graphics is never called smooth" (
  usual: FrameMilliseconds,
  percent: PercentOver,
  factor: Factor,
  centihertz: Centihertz,
) {
  // By the freeze, graphics is about ten frames behind.
  (before, gpu) = (1000 / percent, usual * (100 + percent) * 10)
  rows = rows_of(before + 100, "{usual},1,{gpu}", [(before, before, "{factor * usual},1,{gpu}")])
  recording = timings.parse("FrameTime,cpu,gpu_us\n{rows}").recording
  analysis = analyzed(recording, Rate { centihertz })
  expect analysis.verdict() != :smooth
}

test "backing up comes after running unevenly" {
  recording = timings.parse("FrameTime,cpu,gpu\n" + "20,5,25\n".repeat(500)).recording
  (rate, verdict) = each((50, Verdict.runs_unevenly), (40, :backs_up))
  analysis = analyzed(recording, hertz(rate))

  // The frames from the 21st on start before the fifth before them has finished.
  expect analysis.verdict() == verdict and analysis.backed_up == 480
}
