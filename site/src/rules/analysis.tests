import ./helpers { nine_freezes }
import ./rate { hertz }
import ./timings

// How many stutters, patterns and hitches of judder some timings have at a refresh rate.
fn counts(text: Str, rate: Int) -> (Int, Int, Int) {
  recording = timings.parse(text)
  analysis = analyze(Display { recording, rate: hertz(rate) }, Pace.of(recording))
  (analysis.stutters.size, analysis.patterns.size, analysis.judder.size)
}

test "a game that's a little too slow or too fast has its freezes found among its judder" {
  expect counts(nine_freezes(5500, "18.2"), 60) == (9, 1, 496)
  expect counts(nine_freezes(5500, "18.2"), 120) == (9, 1, 0)
  expect counts(nine_freezes(5800, "17.2"), 60) == (9, 1, 182)
  expect counts(nine_freezes(6500, "15.3"), 60) == (9, 1, 522)
  expect counts("5,18.2\n".repeat(5500), 60) == (0, 0, 506)
}

test "slips are stutters if they last 2.96 s, and judder if they last 3.38 s" {
  expect counts("5,21\n".repeat(160), 50) == (8, 1, 0)
  expect counts("5,21\n".repeat(180), 50) == (0, 0, 9)
}
