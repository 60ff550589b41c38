// Fills in the processor and graphics times that a profiler missed. Each of those is a guess.
import ./recording { Micros }

// The frames whose times were filled in.
pub data Gaps { cpu: Set<Int> = Set(), gpu: Set<Int> = Set() }

pub fn Gaps.count(self) -> Int { @cpu.size + @gpu.size }

pub fn in_column(times: [Micros?]) -> Set<Int> {
  claim every at: Int {
    result.has(at) == (0 <= at < times.size and times[at] is none)
  }

  var missing = Set<Int>()
  for at, time in times {
    if time is none { missing.add(at) }
  }

  missing
}

// It's none if over a tenth of the times are missing.
pub fn fill(times: [Micros?]) -> List<Micros>? {
  claim (result is none) == (10 * times.count(time => time is none) > times.size)
  claim if result is some(filled) { is_filled_from(filled, times) }

  // No time is made up, so a gap can't become a long time that no frame had.
  claim if result is some(filled) {
    every time in filled { times.has(some(time)) }
  }

  if 10 * times.count(time => time is none) > times.size { return none }
  first = times.find_where(time => time is not none) else return some([])

  var filled = List<Micros>(), latest = times[first] else panic("that time was just found")
  for time in times {
    latest = time else latest
    filled.push(latest)
  }

  filled
}

// Each frame has its own time, or else that of the nearest earlier frame that has one, or else that
// of the nearest later.
pub spec fn is_filled_from(filled: [Micros], times: [Micros?]) -> Bool {
  filled.size == times.size and every at in 0..times.size {
    every source in 0..times.size {
      if times[source] is some(time) and is_nearest(times, source, at) { filled[at] == time }
    }
  }
}

spec fn is_nearest(times: [Micros?], source: Int, at: Int) -> Bool {
  require 0 <= source < times.size and 0 <= at < times.size

  if source <= at {
    every between in source + 1..=at { times[between] is none }
  } else {
    every before in 0..source { times[before] is none }
  }
}
