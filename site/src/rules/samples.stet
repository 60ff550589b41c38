// Generated sessions, each an hour long, with faults planted in them. A session is the same each
// time.
import random
import ./rate { Rate, hertz, millisecond, second }
import ./recording { Recording }

pub const hour = 3600 * second

// `cpu` and `gpu` are what the stages usually take.
pub table Sample | title: Str                      | cpu: Int | gpu: Int {
  open_world     | "Open world, capped at 60"      | 5200     | 7000
  shooter        | "Arena shooter, uncapped"       | 4000     | 10_000
  racer          | "Racer with a drifting limiter" | 4200     | 6300
  puzzle         | "Puzzle game, smooth"           | 2400     | 3300
}

// Extra work that falls due at `next`, and then about every `period`, or at random times that are
// as frequent. It lasts for some `frames`, and its size varies by up to `spread` percent.
data Fault {
  next: Int,
  period: Int,
  is_regular: Bool = true,
  cpu: Int = 0,
  gpu: Int = 0,
  frames: Int = 1,
  spread: Int = 20,
}

const garbage_collection = Fault {
  next: 9 * second,
  period: 20 * second,
  cpu: 19 * millisecond,
  spread: 45,
}

const autosave = Fault { next: 154 * second, period: 300 * second, cpu: 98 * millisecond }
const lighting_update = Fault { next: 41 * second, period: 90 * second, gpu: 40 * millisecond }
const server_sync = Fault { next: 12 * second, period: 45 * second, cpu: 36 * millisecond }

const new_shader = Fault {
  next: 25 * second,
  period: 80 * second,
  is_regular: false,
  cpu: 7 * millisecond,
  gpu: 42 * millisecond,
  spread: 85,
}

const explosion = Fault {
  next: 30 * second,
  period: 40 * second,
  is_regular: false,
  gpu: 30 * millisecond,
  frames: 5,
  spread: 60,
}

fn faults_of(sample: Sample) -> List<Fault> {
  match sample {
    :open_world => [garbage_collection, autosave, lighting_update, new_shader]
    :shooter => [server_sync, explosion]
    :racer => [Fault { ..new_shader, period: 200 * second }]
    :puzzle => []
  }
}

fn cap_of(sample: Sample) -> Rate? {
  match sample {
    :open_world | :puzzle => hertz(60)
    :racer => Rate { centihertz: 5994 }
    :shooter => none
  }
}

pub fn generate(sample: Sample, length: Int = hour) -> Recording {
  var rng = random.new(Int(sample)), faults = faults_of(sample)
  var extra_work = Deque<(Int, Int)>()
  var recording = Recording(sample.cpu, sample.gpu)
  loop {
    // A capped game keeps to its timetable, so after a slow frame it hurries until it has caught
    // up.
    start = max(recording.next_start(), cap_of(sample)?.time_of(recording.frames.size) else 0)
    if start >= length { return recording }
    for edit fault in faults {
      if start >= fault.next { fault.strike(edit extra_work, edit rng) }
    }

    (extra_cpu, extra_gpu) = extra_work.pop_front() else (0, 0)
    load = load_at(start, recording.frames.size)
    recording.add(start, sample.cpu * load / 1000 + extra_cpu, sample.gpu * load / 1000 + extra_gpu)
  }
}

fn Fault.strike(edit self, edit extra_work: Deque<(Int, Int)>, edit rng: random.Rng) {
  for _ in 0..@frames {
    percent = 100 - @spread + rng.below(2 * @spread + 1)
    extra_work.push_back((@cpu * percent / 100, @gpu * percent / 100))
  }

  periods = if @is_regular { 0.99 + 0.02 * rng.float() } else { -(1.0 - rng.float()).ln() }
  @next += (F64(@period) * periods).to_int_clamped(second, hour)
}

// How busy the scene is, in thousandths of the usual. It swells slowly, and flickers between
// frames.
fn load_at(time: Int, frame: Int) -> Int {
  seconds = F64(time) / F64(second)
  swell = 50.0 * (seconds / 97.0).sin() + 25.0 * (seconds / 23.0).sin()
  flicker = 6.0 * (F64(frame) * 1.3).sin() * (F64(frame) * 0.37).sin()
  (1000.0 + swell + flicker).to_int_clamped(0, 2000)
}
