// A refresh rate, and the ticks that it makes. Every time in this program is a whole number of
// microseconds since the first frame began, and tick 0 comes at that moment.

pub const millisecond = 1000
pub const second = 1_000_000

// A rate is kept as its number of ticks in this time, so that 59.94 Hz is exact and never drifts.
const hundred_seconds = 100 * second

pub type Centihertz = Int where 1000 <= it <= 100_000
pub data Rate { centihertz: Centihertz }

pub fn hertz(whole: Int) -> Rate {
  require 10 <= whole <= 1000

  Rate { centihertz: whole * 100 }
}

// Reads a rate from 10 to 1000, such as "59.94", to the nearest hundredth.
pub fn Rate.parse(text: Str) -> Rate? {
  number = try text.trim().replace(",", ".").to_float()
  Rate { centihertz: try Centihertz.of(try (number * 100.0).round().to_int()) }
}

// When a tick comes, rounded down to a microsecond.
pub fn Rate.time_of(self, tick: Int) -> Int { (tick * hundred_seconds).floor_div(@centihertz) }

// The same for claims, where it can't overflow.
pub spec fn exact_time(rate: Rate, tick: Int) -> Int {
  (tick * 100_000_000).floor_div(rate.centihertz)
}

// The first tick that comes at `time` or after it.
pub fn Rate.tick_from(self, time: Int) -> Int {
  claim @time_of(result - 1) < time <= @time_of(result)

  (time * @centihertz).ceil_div(hundred_seconds)
}

// The last tick that comes at `time` or before it.
pub fn Rate.tick_by(self, time: Int) -> Int {
  claim @time_of(result) <= time < @time_of(result + 1)

  @tick_from(time + 1) - 1
}

// How many whole ticks fit in a length of time. Unlike `tick_by`, this doesn't round their times.
pub fn Rate.ticks_within(self, length: Int) -> Int { length * @centihertz / hundred_seconds }

// The time from one tick to the next, rounded down to a microsecond.
pub fn Rate.interval(self) -> Int {
  claim result >= millisecond
  claim result * @centihertz <= 100_000_000 < (result + 1) * @centihertz

  @time_of(1)
}
