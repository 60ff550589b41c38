import ./helpers { at_50_hz, nine_freezes, spiked }
import ./rate { hertz }
import ./timings

// How many stutters, patterns and hitches of judder some timings have at a refresh rate.
fn counts(text: Str, rate: Int) -> (Int, Int, Int) {
  recording = timings.parse(text).recording
  analysis = analyze(Display { recording, rate: hertz(rate) }, Pace.of(recording))
  (analysis.stutters.size, analysis.patterns.size, analysis.judder.size)
}

test "a game that's a little too slow or too fast has its freezes found among its judder" {
  expect counts(nine_freezes(5500, "18.2"), 60) == (9, 1, 496)
  expect counts(nine_freezes(5500, "18.2"), 120) == (9, 1, 0)
  expect counts(nine_freezes(5800, "17.2"), 60) == (9, 1, 182)
  expect counts(nine_freezes(6500, "15.3"), 60) == (9, 1, 522)
  expect counts("5,18.2\n".repeat(5500), 60) == (0, 0, 506)
}

test "slips are stutters if they last 2.96 s, and judder if they last 3.38 s" {
  expect counts("5,21\n".repeat(160), 50) == (8, 1, 0)
  expect counts("5,21\n".repeat(180), 50) == (0, 0, 9)
}

test "each awaited frame leads to its hitch, whether that's in a stutter or is judder" (
  slow: List<(u8, Bool)>,
) {
  slips = List.filled_by(8, at => (10 + at * 30, 5, 16))
  recording =
    spiked(260, slow.map(((at, is_long)) => (Int(at), 5, if is_long { 45 } else { 16 })) + slips)
  (display, pace) = (at_50_hz(recording), Pace.of(recording))
  (analysis, found) = (analyze(display, pace), hitches.find_hitches(display, pace))
  for frame in 0..260 {
    expect analysis.locate(frame).map(((owner, at)) => analysis.hitches_of(owner)[at])
      == found.first_where(hitch => hitch.held < frame <= hitch.next)
  }
}
