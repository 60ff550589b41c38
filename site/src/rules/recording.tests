test "the processor works on one frame while graphics draws the one before" {
  var recording = Recording(4, 10)
  recording.add(recording.next_start(), 3, 10)
  recording.add(recording.next_start(), 25, 2)
  expect recording.frames.map(frame => (frame.start, frame.handover, frame.finish()))
    == [(0, 4, 14), (4, 14, 24), (14, 39, 41)]
  expect [13, 14, 40, 41].map(time => recording.finished_by(time)) == [0, 1, 2, 3]
}

test "the average counts the gaps between finished frames" {
  var recording = Recording(5000, 5000)
  expect recording.average_fps() is none
  recording.add(10_000, 5000, 5000)
  recording.add(40_000, 5000, 5000)
  expect recording.average_fps() == 50.0
}
