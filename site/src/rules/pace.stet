// What's usual for the game around each frame. A stutter is a break in this pace, so a menu that
// runs at 200 fps and a level that runs at 30 aren't judged against each other.
import ./recording { Micros, Recording }

// A slowdown has to last a good part of this many frames before it counts as the new pace.
const stretch_size = 240

// `interval` is the time from one finished frame to the next.
pub data Usual { interval: Micros, cpu: Micros, gpu: Micros }

pub type Pace { stretches: List<Usual> }
  claim @stretches.size > 0

pub fn Pace.of(recording: Recording) -> Pace {
  size = recording.frames.size
  count = max(1, size / stretch_size)
  Pace {
    stretches: List.filled_by(count, at => {
      measure(
        recording,
        at * stretch_size,
        if at == count - 1 { size } else { (at + 1) * stretch_size },
      )
    }),
  }
}

fn measure(recording: Recording, from: Int, to: Int) -> Usual {
  frames = recording.frames
  var intervals = List<Int>()
  for index in max(from, 1)..to {
    intervals.push(frames[index].finish() - frames[index - 1].finish())
  }

  Usual {
    interval: typical(intervals),
    cpu: typical(frames[from..to].map(frame => Int(frame.cpu))),
    gpu: typical(frames[from..to].map(frame => Int(frame.gpu))),
  }
}

// The mean of the middle half. It ignores spikes, as a median does, and also copes with frames that
// alternate between short and long.
pub fn typical(values: [Int]) -> Int {
  if values.is_empty() { return 0 }
  trimmed = (values.size + 1) / 4
  sorted = values.sorted()
  sorted[trimmed..values.size - trimmed].sum() / (values.size - 2 * trimmed)
}

fn Pace.stretch_of(self, frame: Int) -> Int { min(frame / stretch_size, @stretches.size - 1) }

pub fn Pace.at(self, frame: Int) -> Usual { @stretches[@stretch_of(frame)] }

// The shortest and longest usual intervals near a frame. The pace may change in the middle of a
// stretch, so the stretches on either side count too.
pub fn Pace.intervals_near(self, frame: Int) -> (Int, Int) {
  at = @stretch_of(frame)
  before = @stretches[max(at - 1, 0)].interval
  here = @stretches[at].interval
  after = @stretches[min(at + 1, @stretches.size - 1)].interval
  (min(here, min(before, after)), max(here, max(before, after)))
}

pub fn Pace.overall_interval(self) -> Int { typical(@stretches.map(usual => Int(usual.interval))) }
