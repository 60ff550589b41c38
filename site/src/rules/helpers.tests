import ./analysis { Analysis, analyze }
import ./display { Display }
import ./pace { Pace }
import ./rate { Rate, hertz, millisecond }
import ./recording { Recording }
import ./timings

// Makes a recording from each frame's start, processor time and graphics time, in milliseconds.
pub fn recorded(rows: [(Int, Int, Int)]) -> Recording {
  var recording = Recording(rows[0].1 * millisecond, rows[0].2 * millisecond)
  for (start, cpu, gpu) in rows[1..] {
    recording.add(start * millisecond, cpu * millisecond, gpu * millisecond)
  }

  recording
}

// Makes a recording whose frames finish at these times, in milliseconds, each after 2 ms of work.
pub fn finishing_at(times: [Int]) -> Recording {
  var recording = Recording((times[0] - 1) * millisecond, millisecond)
  for time in times[1..] {
    recording.add((time - 2) * millisecond, millisecond, millisecond)
  }

  recording
}

// Makes a recording from generated idle, processor and graphics times, in microseconds.
pub fn drawn(timings: [(u16, u16, u16)]) -> Recording {
  var recording = Recording(4000, 6000)
  for (idle, cpu, gpu) in timings { recording.add(recording.next_start() + idle, cpu, gpu) }
  recording
}

// At 50 Hz a tick comes every 20 ms, which keeps the sums in these tests easy.
pub fn at_50_hz(recording: Recording) -> Display { Display { recording, rate: hertz(50) } }

pub fn analyzed(recording: Recording, rate: Rate) -> Analysis {
  analyze(Display { recording, rate }, Pace.of(recording))
}

// A game that starts a frame every 20 ms, or as soon after that as it can. Its stages take 5 ms and
// 7 ms, except in `spikes`, which each give a frame's position and its two times.
pub fn spiked(count: Int, spikes: [(Int, Int, Int)]) -> Recording {
  var recording = Recording(5 * millisecond, 7 * millisecond)
  for index in 1..count {
    (_, cpu, gpu) = spikes.first_where(spike => spike.0 == index) else (index, 5, 7)
    start = max(index * 20 * millisecond, recording.next_start())
    recording.add(start, cpu * millisecond, gpu * millisecond)
  }

  recording
}

// Rows of timings for a game that graphics holds to one frame every `gpu` milliseconds. The
// processor takes 5 ms, except at nine evenly spaced frames, where it takes 100.
pub fn nine_freezes(count: Size, gpu: Str) -> Text {
  List
    .filled_by(count, at => "{if at > 0 and at % (count / 10) == 0 { 100 } else { 5 }},{gpu}\n")
    .join("")
}

// Rows of timings that are all `usual`, except in `others`. Each of those gives its first row and
// its last, counting from 1, and what they have.
pub fn rows_of(count: Size, usual: Str, others: [(Int, Int, Str)]) -> Text {
  var text = ""
  for row in 1..=count {
    text.add(others.last_where(other => other.0 <= row <= other.1)?.2 else usual)
    text.add("\n")
  }

  text
}

// A game that's capped at 60. The processor spikes at every tenth frame, and freezes at every
// 600th.
pub fn quick_spikes(count: Size) -> Recording {
  rows = List.filled_by(count, at => {
    if at > 0 and at % 600 == 0 { "200,7" } else if at % 10 == 5 { "28,7" } else { "5,7" }
  })

  timings.parse(rows.join("\n"), cap: hertz(60)).recording
}

// A spell of a generated game: how many frames it has, and the idle, processor and graphics times
// of each, in tenths of a millisecond. It ends with one frame whose times are in milliseconds.
pub data Spell { count: u8, usual: (u8, u8, u8), last: (u8, u8, u8) }
pub type Spells = List<Spell> where it.size <= 12

// Unlike `drawn`, this soon makes a session that's long enough to have several paces.
pub fn played(spells: [Spell]) -> Recording {
  var recording = Recording(4000, 6000)
  for spell in spells {
    for at in 0..=Int(spell.count) {
      ((idle, cpu, gpu), unit) = if at < spell.count {
        (spell.usual, 100)
      } else {
        (spell.last, 1000)
      }

      recording.add(recording.next_start() + Int(idle) * unit, Int(cpu) * unit, Int(gpu) * unit)
    }
  }

  recording
}

// A minute at 50 fps whose rows are a frame time and then `stages`. Every 250th frame time is 80
// ms, and those of the `short` rows are 40.
pub fn minute_of_freezes(
  header: Str = "FrameTime,cpu,gpu",
  stages: Str = "5,7",
  short: [Int] = [],
) -> Text {
  long = List.filled_by(11, at => (at * 250 + 250, at * 250 + 250, "80"))
  frame_times = rows_of(3000, "20", long + short.map(row => (row, row, "40")))
  "{header}\n" + frame_times.replace("\n", ",{stages}\n")
}

// The short freezes keep no beat.
pub fn long_and_short_freezes() -> Text { minute_of_freezes(short: [130, 420, 1111, 1610, 2340]) }
