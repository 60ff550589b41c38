import ./helpers { recorded }

test "what's typical ignores a spike, and lies between values that alternate" {
  expect typical([16, 900, 16]) == 16
  expect typical([5, 27, 5, 27, 5, 27, 5, 27]) == 16
  expect typical([7]) == 7 and typical([]) == 0
}

test "each part of a session has its own pace" {
  fast = List.filled_by(720, index => (index * 10, 2, 3))
  slow = List.filled_by(720, index => (7200 + index * 30, 8, 20))
  pace = Pace.of(recorded(fast + slow))
  expect pace.at(0) == Usual { interval: 10_000, cpu: 2000, gpu: 3000 }
  expect pace.at(1439) == Usual { interval: 30_000, cpu: 8000, gpu: 20_000 }
  expect pace.intervals_near(0) == (10_000, 10_000)
  expect pace.intervals_near(each(480, 700, 707)) == (10_000, 20_000)
  expect pace.intervals_near(each(708, 740)) == (10_000, 30_000)
}

test "a stretch has 240 frames, and the last one takes those that are left over" {
  // Each frame's processor time is 2 ms more than the last's, so a stretch's is its two ends' mean.
  (count, expected) = each((479, [478, 478, 478, 478]), (480, [239, 239, 719, 719]))
  pace = Pace.of(recorded(List.filled_by(count, index => (index * 1000, 2 * index, 1))))
  expect [0, 239, 240, count - 1].map(frame => pace.at(frame).cpu / 1000) == expected
}

test "the whole session's pace ignores a menu and a loading screen" {
  var rows = List<(Int, Int, Int)>(), start = 0
  for interval in [500, 20, 2, 30] {
    for _ in 0..240 {
      rows.push((start, 1, 1))
      start += interval
    }
  }

  expect Pace.of(recorded(rows)).overall_interval() == 25_000
}
