// Boils a span down to a bar for each column of a chart. A bar is the longest time in its column
// and never an average, so that one bad frame in an hour still shows.
import ./blame { Cause, cause_of }
import ./display { Display }
import ./hitches { Hitch, freeze_of }
import ./pace { Pace }
import ./slowdowns { Slowdown }
import ./span { Span }

pub data Peaks { cpu: List<Int>, gpu: List<Int>, on_screen: List<Int> }

// The first frame that may be in a stage or on screen during a span, and the one after the last.
pub fn frames_in(display: Display, span: Span) -> (Int, Int) {
  first = display.frame_at(display.rate.tick_by(span.from)) else 0
  (first, display.recording.frames.partition_point(frame => frame.start < span.to))
}

pub fn of_frames(display: Display, span: Span, columns: Size) -> Peaks {
  var peaks = Peaks { cpu: [], gpu: [], on_screen: [] }
  for at in 0..columns {
    (cpu, gpu, hold) = longest_in(display, span.column(at, columns))
    peaks.cpu.push(cpu)
    peaks.gpu.push(gpu)
    peaks.on_screen.push(display.rate.time_of(hold))
  }

  peaks
}

// The longest processor time, graphics time and hold of those that overlap a span.
fn longest_in(display: Display, span: Span) -> (Int, Int, Int) {
  (first, end) = frames_in(display, span)
  last_tick = display.rate.tick_by(span.to - 1)
  var cpu = 0, gpu = 0, hold = 0
  for index in first..end {
    frame = display.recording.frames[index]
    if frame.cpu > cpu and span.overlaps(frame.start, frame.cpu_end()) { cpu = frame.cpu }
    if frame.gpu > gpu and span.overlaps(frame.handover, frame.finish()) { gpu = frame.gpu }
    ticks = display.hold(index)
    if ticks > hold and display.ready_tick(index) <= last_tick { hold = ticks }
  }

  (cpu, gpu, hold)
}

// A hitch as a chart shows it: when its frame came on screen, for how long, and why.
pub data Freeze { start: Int, length: Int, cause: Cause }

pub fn freezes_of(display: Display, pace: Pace, hitches: [Hitch]) -> List<Freeze> {
  hitches.map(hitch => Freeze {
    start: display.rate.time_of(hitch.from_tick),
    length: freeze_of(display, hitch),
    cause: cause_of(display, pace, hitch),
  })
}

pub fn of_freezes(freezes: [Freeze], cause: Cause, span: Span, columns: Size) -> List<Int> {
  var bars = List.filled(columns, 0)
  for freeze in freezes {
    if freeze.cause == cause { raise(edit bars, span, freeze.start, freeze.length) }
  }

  bars
}

// The bars for some hitches, whatever caused them.
pub fn of_hitches(display: Display, hitches: [Hitch], span: Span, columns: Size) -> List<Int> {
  var bars = List.filled(columns, 0)
  for hitch in hitches {
    raise(edit bars, span, display.rate.time_of(hitch.from_tick), freeze_of(display, hitch))
  }

  bars
}

pub fn of_slowdowns(slowdowns: [Slowdown], span: Span, columns: Size) -> List<Int> {
  var bars = List.filled(columns, 0)
  for slowdown in slowdowns { raise(edit bars, span, slowdown.start, slowdown.length()) }
  bars
}

// Raises each bar that a freeze overlaps to at least that freeze's length.
fn raise(edit bars: List<Int>, span: Span, start: Int, length: Int) {
  (from, to) = (max(start, span.from), min(start + length, span.to))
  if from >= to { return }
  first = (from - span.from) * bars.size / span.size()
  last = (to - 1 - span.from) * bars.size / span.size()
  for column in first..=last { bars[column] = max(bars[column], length) }
}

// A round height for a chart, from about 4 to 16 usual frames. A smooth session then looks low, and
// one loading screen can't flatten every other bar.
pub fn ceiling(bars: [Int], usual_interval: Int) -> Int {
  needed = (bars.max() else 0).clamp(4 * usual_interval, 16 * usual_interval)
  var top = 20_000
  while top < needed { top *= 2 }
  top
}
