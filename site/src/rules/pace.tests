import ./helpers { recorded }

test "what's typical ignores a spike, and lies between values that alternate" {
  expect typical([16, 900, 16]) == 16
  expect typical([5, 27, 5, 27, 5, 27, 5, 27]) == 16
  expect typical([7]) == 7 and typical([]) == 0
}

test "each part of a session has its own pace" {
  fast = List.filled_by(720, index => (index * 10, 2, 3))
  slow = List.filled_by(720, index => (7200 + index * 30, 8, 20))
  pace = Pace.of(recorded(fast + slow))
  expect pace.at(0) == Usual { interval: 10_000, cpu: 2000, gpu: 3000 }
  expect pace.at(1439) == Usual { interval: 30_000, cpu: 8000, gpu: 20_000 }
  expect pace.intervals_near(0) == (10_000, 10_000)
  expect pace.intervals_near(each(700, 740)) == (10_000, 30_000)
}
