import ./wording { rate_number }

test "ticks don't drift over an hour" {
  expect hertz(60).time_of(1) == 16_666
  expect hertz(60).time_of(216_000) == 3600 * second
  expect Rate { centihertz: 5994 }.time_of(215_784) == 3600 * second
}

test "a moment that falls on a tick belongs to that tick" {
  expect [19_999, 20_000, 20_001].map(time => hertz(50).tick_from(time)) == [1, 1, 2]
  expect [19_999, 20_000, 20_001].map(time => hertz(50).tick_by(time)) == [0, 1, 1]
}

test "a rate is read with a point or a comma" {
  expect Rate.parse(each("59.94", " 59,94 ")) == Rate { centihertz: 5994 }
  expect Rate.parse("10") == hertz(10) and Rate.parse("1000") == hertz(1000)
}

test "anything else is no rate" {
  expect Rate.parse(each("", "fast", "0", "-60", "9.99", "1000.01", "1e300", "NaN")) is none
}

test "every rate reads back as it's written, so a reload keeps it" {
  for centihertz in 1000..=100_000 {
    expect Rate.parse(rate_number(Rate { centihertz })) == Rate { centihertz }
  }
}

test "a tick that's over by less than a microsecond doesn't fit in a length" {
  expect Rate { centihertz: 63_999 }.ticks_within(50 * millisecond) == 31
  expect hertz(640).ticks_within(50 * millisecond) == 32
}
