import ./analysis { Analysis, analyze }
import ./blame { Cause }
import ./display { Display }
import ./helpers { analyzed }
import ./pace { Pace }

fn analysis_of(sample: Sample, rate: Rate, length: Int) -> Analysis {
  analyzed(generate(sample, length: length), rate)
}

// Each pattern's cause, its period to the nearest second, and its size.
fn outline(analysis: Analysis) -> List<(Cause, Int, Int)> {
  analysis.patterns.map(pattern => {
    (pattern.cause, (pattern.period + second / 2) / second, Int(pattern.members.size))
  })
}

test "the open world averages 60 fps, and its three planted rhythms are found" {
  set_time_limit(120s)
  expect generate(:open_world).frames.size == 216_000

  // Of the 180 collections, the one at 10:29 is part of a larger stutter that graphics caused.
  expect outline(analysis_of(:open_world, hertz(60), hour))
    == [(:processor, 20, 179), (:graphics, 90, 40), (:processor, 300, 12)]
}

test "the shooter's regular syncs are a pattern, and its random explosions aren't" {
  set_time_limit(120s)
  analysis = analysis_of(:shooter, hertz(144), hour / 4)

  // Of the 20 syncs, the one at 4:42 is part of an explosion's stutter.
  expect outline(analysis) == [(:processor, 45, 19)]
  for at, stutter in analysis.stutters {
    expect (analysis.pattern_of(at) is none) == (stutter.cause == :graphics)
  }
}

test "the racer loses a tick every 16.7 seconds, unless the display drifts with it" {
  set_time_limit(120s)
  expect outline(analysis_of(:racer, hertz(60), hour / 6)) == [(:late_start, 17, 36)]
  expect outline(analysis_of(:racer, Rate { centihertz: 5994 }, hour / 6)).is_empty()
}

test "the puzzle game never stutters" {
  expect analysis_of(:puzzle, hertz(each(60, 144)), hour / 60).worst(:all) is none
}

test "the puzzle game runs unevenly at 75 Hz, and is smooth at the other offered rates" {
  set_time_limit(120s)
  recording = generate(:puzzle)
  pace = Pace.of(recording)
  for rate in [30, 60, 75, 120, 144, 240] {
    expect analyze(Display { recording, rate: hertz(rate) }, pace).verdict()
      == (if rate == 75 { :runs_unevenly } else { :smooth })
  }
}

test "no generated session judders at a rate that the page offers" {
  set_time_limit(120s)
  recording = generate(each(Sample.all))
  pace = Pace.of(recording)
  for rate in [30, 60, 75, 120, 144, 240] {
    expect analyze(Display { recording, rate: hertz(rate) }, pace).judder.is_empty()
  }
}

test "at 30 Hz, where many beats cost no tick, a planted rhythm is still one pattern" {
  set_time_limit(120s)
  (sample, cause, seconds) = each((Sample.racer, Cause.bunching, 17), (:shooter, :processor, 45))
  expect outline(analysis_of(sample, hertz(30), hour)).map(found => (found.0, found.1))
    == [(cause, seconds)]
}

test "no generated session has a frame that's backed up" {
  set_time_limit(120s)
  expect generate(each(Sample.all)).backed_up_count() == 0
}
