// Where a time axis has its labels.
import ./rate { millisecond, second }
import ./span { Span }
import ./wording { clock, exact_clock }

const steps: List<Int> = [1, 2, 5, 10, 20, 50, 100, 200, 500].map(count => count * millisecond)
  + [1, 2, 5, 10, 15, 30, 60, 120, 300, 600, 900, 1800, 3600, 10_800].map(count => count * second)

// Round times in a span, with their labels. There are no more than about `room` of them.
pub fn marks(span: Span, room: Int) -> List<(Int, Text)> {
  step = steps.first_where(size => size * room >= span.size()) else (12 * 3600 * second)
  var found = List<(Int, Text)>()
  for count in span.from.ceil_div(step)..span.to.ceil_div(step) {
    time = count * step
    found.push((time, if step < second { exact_clock(time) } else { clock(time) }))
  }

  found
}

expect marks(Span { from: 0, to: 3600 * second }, 3) == [(0, "0:00"), (1800 * second, "30:00")]

expect marks(Span { from: 61_010_000, to: 61_110_000 }, 2).map(mark => mark.1)
  == ["1:01.050", "1:01.100"]
