import ./helpers { at_50_hz, drawn, spiked }

test "a slow frame raises just the columns that it overlaps" {
  // Frame 10 has the processor from 200 to 255 ms, so frame 9 is on screen from 200 to 280.
  peaks = of_frames(at_50_hz(spiked(40, [(10, 55, 7)])), Span { from: 180_000, to: 300_000 }, 6)
  expect peaks.cpu == [5000, 55_000, 55_000, 55_000, 5000, 5000]
  expect peaks.gpu == [7000, 0, 0, 7000, 7000, 7000]
  expect peaks.on_screen == [20_000, 80_000, 80_000, 80_000, 80_000, 20_000]
}

test "the slowest frame shows however few columns there are" (timings: List<(u16, u16, u16)>) {
  display = at_50_hz(drawn(timings))
  peaks = of_frames(display, Span { from: 0, to: display.duration() }, each(1, 7, 500))
  expect peaks.gpu.max() == display.recording.frames.map(frame => Int(frame.gpu)).max()
}

test "a chart is tall enough for its bars, but not for a loading screen" {
  expect ceiling([16_666], 16_666) == 80_000
  expect ceiling([16_666, 90_000], 16_666) == 160_000
  expect ceiling([16_666, 9_000_000], 16_666) == 320_000
}

test "each column's bar is the longest freeze of its cause that touches it" (
  drawn_freezes: List<(u8, u8, Cause)>,
  cause: Cause,
) {
  (span, columns) = (Span { from: 40, to: 240 }, each(1, 7, 200))
  freezes = drawn_freezes.map(freeze => Freeze {
    start: freeze.0,
    length: Int(freeze.1) + 1,
    cause: freeze.2,
  })

  expect of_freezes(freezes, cause, span, columns) == List.filled_by(columns, at => {
    column = span.column(at, columns)
    touching = freezes.filter(
      freeze => freeze.cause == cause
        and freeze.start < column.to
        and column.from < freeze.start + freeze.length
    )
    touching.map(freeze => freeze.length).max() else 0
  })
}

test "the longest freeze shows however few columns there are" (timings: List<(u16, u16, u16)>) {
  display = at_50_hz(drawn(timings))
  peaks = of_frames(display, Span { from: 0, to: display.duration() }, each(1, 7, 500))
  expect peaks.on_screen.max()
    == List.filled_by(Size(display.frame_count()), index => display.hold(index) * 20_000).max()
  expect peaks.cpu.max() == display.recording.frames.map(frame => Int(frame.cpu)).max()
}
