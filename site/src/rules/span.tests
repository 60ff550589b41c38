test "a span is kept inside the session, and no narrower than it has to be" {
  expect within(-5, 20_000, 100_000) == Span { from: 0, to: 20_000 }
  expect within(95_000, 1, 100_000) == Span { from: 90_000, to: 100_000 }
  expect within(0, 50_000, 1000) == Span { from: 0, to: 1000 }
}

test "what's under the pointer stays there, even at the limit of zoom" {
  span = Span { from: 100_000, to: 200_000 }
  expect span.moved(0.25, 0.25, 2.0, second) == Span { from: 112_500, to: 162_500 }
  expect span.moved(0.25, 0.25, 1000.0, second) == Span { from: 122_500, to: 132_500 }
  expect span.moved(0.25, 0.75, 1.0, second) == Span { from: 50_000, to: 150_000 }
}

test "a flight into a stutter never loses sight of it" {
  target = Span { from: 2000 * second, to: 2001 * second }
  passing = Span { from: 0, to: 3600 * second }.toward(target, F64(each(0..=10)) / 10.0)
  expect passing.from <= target.from and target.to <= passing.to
}
