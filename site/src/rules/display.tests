import ./helpers { at_50_hz, drawn, finishing_at }
import ./rate { Centihertz, hertz }

test "a late frame is repeated over, and an overtaken one is skipped" {
  display = at_50_hz(finishing_at([10, 30, 85, 95, 120]))
  expect List.filled_by(7, tick => display.frame_at(tick) else -1) == [-1, 0, 1, 1, 1, 3, 4]
  expect List.filled_by(5, index => display.hold(index)) == [1, 3, 0, 1, 1]
  expect display.tally() == Tally { shown: 4, skipped: 1, repeats: 2 }
}

test "a frame that's a microsecond late waits for the next tick" {
  expect at_50_hz(Recording(10_000, 10_000)).frame_at(1) == 0
  expect at_50_hz(Recording(10_000, 10_001)).frame_at(1) is none
}

test "a faster display shows the frame that a slower one skipped" {
  var display = at_50_hz(finishing_at([10, 30, 85, 95, 120]))
  display.set_rate(hertz(100))
  expect display.tally() == Tally { shown: 5, skipped: 0, repeats: 7 }
}

test "the tally matches a walk through every tick" (
  timings: List<(u16, u16, u16)>,
  centihertz: Centihertz,
) {
  display = Display { recording: drawn(timings), rate: Rate { centihertz } }
  frames = display.recording.frames
  var seen = List<Int>(), tick = 0
  while seen.last() != frames.size - 1 {
    newest = frames.find_last_where(frame => frame.finish() * centihertz <= tick * 100_000_000)
    expect display.frame_at(tick) == newest
    if newest is some(index) { seen.push(index) }
    tick += 1
  }

  shown = Set.of(seen).size
  expect display.tally()
    == Tally { shown, skipped: frames.size - shown, repeats: seen.size - shown }
}
