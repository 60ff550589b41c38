import ./helpers { Spells, played, rows_of }
import ./timings

// Each slowdown's start and end in milliseconds, and its intervals, in a game that's at 50 fps
// except in some rows.
fn outline(count: Size, others: [(Int, Int, Str)]) -> List<(Int, Int, Int)> {
  recording = timings.parse(rows_of(count, "5,20", others)).recording
  find_slowdowns(recording, Pace.of(recording))
    .map(slowdown => (slowdown.start / 1000, slowdown.end / 1000, slowdown.intervals))
}

test "a slowdown has to last more than two seconds" {
  expect outline(2400, [(961, 1008, "5,41")]).is_empty()
  expect outline(2400, [(961, 1008, "5,42")]) == [(19_205, 21_221, 48)]
  expect outline(2400, [(961, 1008, "5,41"), (970, 970, "5,73")]).is_empty()
  expect outline(2400, [(961, 1008, "5,41"), (970, 970, "5,73.001")]) == [(19_205, 21_205, 48)]
}

test "a twelve is slow if it's more than one and a half times the average" {
  expect outline(2400, [(961, 1200, "5,31")]).is_empty()
  expect outline(2400, [(961, 1200, "5,32")]) == [(19_205, 26_885, 240)]

  // 120 intervals of 60 ms and 120 of 20 average just 40.
  expect outline(241, [(13, 132, "5,60")]).is_empty()
  expect outline(241, [(13, 132, "5,60.001")]) == [(245, 7445, 120)]
}

test "a slowdown can begin a session, or end one and take the frames that are left over" {
  expect outline(1200, [(1, 60, "5,60")]) == [(65, 3605, 59)]
  expect outline(1207, [(1141, 1207, "5,60")]) == [(22_805, 26_825, 67)]
}

test "one twelve at the usual pace parts two slowdowns, and a few quick frames don't" {
  expect outline(2400, [(121, 252, "5,60"), (181, 192, "5,20")])
    == [(2405, 6005, 60), (6245, 9845, 60)]
  expect outline(2400, [(121, 252, "5,60"), (181, 183, "5,20")]) == [(2405, 10_205, 132)]
}

test "a slowdown takes in the whole of a twelve that's partly slow" {
  expect outline(1200, [(451, 510, "5,60")]) == [(8885, 12_725, 72)]
  expect outline(1200, [(451, 510, "5,60"), (471, 471, "5,120"), (491, 491, "5,140")])
    == [(8885, 12_865, 72)]
}

test "one long freeze isn't a slowdown, and nor is a session with no pace to drop from" {
  expect outline(1200, [(600, 600, "5,9000")]).is_empty()
  expect outline(each(1, 2, 100), [(1, 100, each("0,0", "5,9000"))]).is_empty()
}

// The rules in README.md, worked out from the frames alone.
fn model(recording: Recording) -> List<Slowdown> {
  times = recording.frames.map(frame => frame.finish())
  last = times.size - 1
  is_slow_frame = List.filled_by(times.size, frame => {
    first = 12 * max(0, min(frame / 12, times.size / 12 - 1))
    var gaps = List<Int>()
    for at in max(first, 1)..(if first + 24 > times.size { times.size } else { first + 12 }) {
      gaps.push(times[at] - times[at - 1])
    }

    2 * pace.typical(gaps) * last > 3 * (times[last] - times[0])
  })

  var found = List<Slowdown>()
  for to in 0..=last {
    if not is_slow_frame[to] or is_slow_frame.get(to + 1) == true { continue }
    from = is_slow_frame[..to].find_last_where(slow => not slow) else 0
    found.push(Slowdown { start: times[from], end: times[to], intervals: to - from })
  }

  found.filter(run => run.end - run.start > 2_000_000)
}

test "slowdowns are found as a slow model finds them" (spells: Spells) {
  recording = played(spells)
  expect find_slowdowns(recording, Pace.of(recording)) == model(recording)
}
