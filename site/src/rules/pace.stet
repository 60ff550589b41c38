// What's usual for the game around each frame. A stutter is a break in this pace, so a menu that
// runs at 200 fps and a level that runs at 30 aren't judged against each other.
import ./recording { Frame, Micros, Recording }

// A drop in pace has to last a good part of this many frames before it counts as the new pace.
const stretch_size = 240

// A stretch is too coarse to say where a slow pace begins and ends, so the frames are also
// taken by twelves.
pub const twelve_size = 12

// `interval` is the time from one finished frame to the next.
pub data Usual { interval: Micros, cpu: Micros, gpu: Micros }

// `twelves` has the usual interval of each twelve frames.
pub type Pace { stretches: List<Usual>, pub readonly twelves: List<Micros> }
  claim @stretches.size > 0 and @twelves.size > 0

// The mean of what's left once the lowest and highest quarters are set aside.
spec fn middle_mean(sorted: [Int]) -> Int {
  opaque

  quarter = (sorted.size + 1) / 4
  middle = sorted[quarter..sorted.size - quarter]
  if middle.size == 0 { 0 } else { middle.sum() / middle.size }
}

proof fn outliers_are_ignored(sorted: [Int], low: Int, high: Int) {
  require every later in 0..sorted.size {
    every earlier in 0..later { sorted[earlier] <= sorted[later] }
  }

  require is_mostly_within(sorted, low, high)
  claim low <= middle_mean(sorted) <= high

  quarter = (sorted.size + 1) / 4
  last = sorted.size - quarter - 1

  // If either end of the middle were out of range, over a quarter of the values would be.
  prove if sorted[quarter] < low {
    sorted[..quarter + 1].count(value => value < low) == quarter + 1
  }

  prove if sorted[last] > high { sorted[last..].count(value => value > high) == quarter + 1 }
  middle = sorted[quarter..sorted.size - quarter]
  prove every value in middle { low <= value <= high }
  prove low * middle.size <= middle.sum() <= high * middle.size
}

// At most a quarter of the values are under `low`, and at most a quarter are over `high`.
spec fn is_mostly_within(values: [Int], low: Int, high: Int) -> Bool {
  values.size > 0
    and 4 * values.count(value => value < low) <= values.size
    and 4 * values.count(value => value > high) <= values.size
}

spec fn intervals_of(frames: [Frame], from: Int, to: Int) -> [Int] {
  range_list(max(from, 1), to).map(at => {
    frames[at].handover + frames[at].gpu - (frames[at - 1].handover + frames[at - 1].gpu)
  })
}

spec fn is_usual_for(usual: Usual, frames: [Frame], from: Int, to: Int) -> Bool {
  opaque

  0 <= from < to <= frames.size
    and usual.cpu == middle_mean(frames[from..to].map(frame => Int(frame.cpu)).sorted())
    and usual.gpu == middle_mean(frames[from..to].map(frame => Int(frame.gpu)).sorted())
    and is_usual_interval(usual.interval, frames, from, to)
}

spec fn is_usual_interval(interval: Int, frames: [Frame], from: Int, to: Int) -> Bool {
  opaque

  0 <= from < to <= frames.size and any intervals: List<Int> {
    intervals == intervals_of(frames, from, to) and interval == middle_mean(intervals.sorted())
  }
}

pub fn Pace.of(recording: Recording) -> Pace {
  // Each 240 frames are measured on their own, and any that are left over join the last 240.
  claim result.stretches.size == max(1, recording.frames.size / 240)
  claim every at in 0..result.stretches.size {
    to = if recording.frames.size < 240 * (at + 2) { recording.frames.size } else { 240 * (at + 1) }
    is_usual_for(result.stretches[at], recording.frames, 240 * at, to)
  }

  // So are each 12.
  claim result.twelves.size == max(1, recording.frames.size / 12)
  claim every at in 0..result.twelves.size {
    to = if recording.frames.size < 12 * (at + 2) { recording.frames.size } else { 12 * (at + 1) }
    is_usual_interval(result.twelves[at], recording.frames, 12 * at, to)
  }

  size = recording.frames.size
  Pace {
    stretches: parts_of(size, stretch_size).map(((from, to)) => measure(recording, from, to)),
    twelves: parts_of(size, twelve_size).map(((from, to)) => usual_interval(recording, from, to)),
  }
}

// Where each part begins and ends. The last takes any frames that are left over.
fn parts_of(frame_count: Size, part_size: Size) -> List<(Int, Int)> {
  count = max(1, frame_count / part_size)
  List.filled_by(count, at => {
    (at * part_size, if at == count - 1 { frame_count } else { (at + 1) * part_size })
  })
}

fn measure(recording: Recording, from: Int, to: Int) -> Usual {
  proved require 0 <= from < to <= recording.frames.size
  claim is_usual_for(result, recording.frames, from, to)

  frames = recording.frames
  Usual {
    interval: usual_interval(recording, from, to),
    cpu: typical(frames[from..to].map(frame => Int(frame.cpu))),
    gpu: typical(frames[from..to].map(frame => Int(frame.gpu))),
  }
}

fn usual_interval(recording: Recording, from: Int, to: Int) -> Micros {
  proved require 0 <= from < to <= recording.frames.size
  claim is_usual_interval(result, recording.frames, from, to)

  frames = recording.frames
  var intervals = List<Int>()
  for index in max(from, 1)..to {
    intervals.push(frames[index].finish() - frames[index - 1].finish())
  }

  typical(intervals)
}

// The mean of the middle half. It ignores outliers, as a median does, and also copes with frames
// that alternate between short and long.
pub fn typical(values: [Int]) -> Int {
  claim result == middle_mean(values.sorted())

  // However bad a few frames are, they can't make themselves look usual.
  claim every low: Int {
    every high: Int {
      if is_mostly_within(values, low, high) { low <= result <= high }
    }
  }

  if values.is_empty() { return 0 }
  trimmed = (values.size + 1) / 4
  sorted = values.sorted()
  prove every low: Int {
    every high: Int {
      if is_mostly_within(values, low, high) { low <= middle_mean(sorted) <= high }
    }
  } by {
    outliers_are_ignored(sorted, low, high)
  }

  sorted[trimmed..values.size - trimmed].sum() / (values.size - 2 * trimmed)
}

fn Pace.stretch_of(self, frame: Int) -> Int { min(frame / stretch_size, @stretches.size - 1) }

pub fn Pace.at(self, frame: Int) -> Usual {
  claim if frame >= 0 {
    result == (@stretches.get(frame / 240) else @stretches[@stretches.size - 1])
  }

  @stretches[@stretch_of(frame)]
}

// The shortest and longest usual intervals near a frame. The longest is at most twice that of the
// frames right around it, or a loading screen would excuse every freeze for seconds on either side.
pub fn Pace.intervals_near(self, frame: Int) -> (Int, Int) {
  claim result.0 == @stretches_near(frame).0
  claim result.1 == min(@stretches_near(frame).1, 2 * @slowest_twelve_near(frame))

  (shortest, longest) = @stretches_near(frame)
  around = @slowest_twelve_near(frame)
  (shortest, if around <= longest / 2 { 2 * around } else { longest })
}

fn Pace.slowest_twelve_near(self, frame: Int) -> Int {
  spec own = min(frame / 12, @twelves.size - 1)
  spec near = @twelves[max(own - 1, 0)..min(own + 2, @twelves.size)]
  claim (every interval in near { interval <= result })
    and any interval in near { interval == result }

  last = @twelves.size - 1
  at = min(frame / twelve_size, last)
  max(@twelves[at], max(@twelves[max(at - 1, 0)], @twelves[min(at + 1, last)]))
}

// The pace may change in the middle of a stretch, so the stretches on either side count too.
fn Pace.stretches_near(self, frame: Int) -> (Int, Int) {
  spec own = min(frame / 240, @stretches.size - 1)
  spec near = @stretches[max(own - 1, 0)..min(own + 2, @stretches.size)]
  claim every usual in near { result.0 <= usual.interval <= result.1 }
  claim any usual in near { usual.interval == result.0 }
  claim any usual in near { usual.interval == result.1 }

  at = @stretch_of(frame)
  before = @stretches[max(at - 1, 0)].interval
  here = @stretches[at].interval
  after = @stretches[min(at + 1, @stretches.size - 1)].interval
  (min(here, min(before, after)), max(here, max(before, after)))
}

pub fn Pace.overall_interval(self) -> Int { typical(@stretches.map(usual => Int(usual.interval))) }
