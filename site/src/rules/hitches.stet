// A hitch is one break in the game's pace on screen: a frame that stayed too long, or a jump over
// too many skipped frames. A game that's slower than its display repeats frames all the time, and a
// faster one skips them all the time, so only what's beyond that counts.
import ./display { Display }
import ./pace { Pace }

// Frame `held` was on screen from `from_tick`, until frame `next` replaced it at `to_tick`. To keep
// the pace, a new frame was due by `due_tick`.
pub data Hitch { held: Int, next: Int, from_tick: Int, due_tick: Int, to_tick: Int }

pub fn Hitch.is_late(self) -> Bool { @to_tick > @due_tick }
pub fn Hitch.repeats(self) -> Int { @to_tick - @from_tick - 1 }
pub fn Hitch.skipped(self) -> Int { @next - @held - 1 }

// The first tick that a player could see was wrong.
pub fn Hitch.first_bad_tick(self) -> Int { min(@due_tick, @to_tick) }

// How many whole `unit`s something may take, if it usually takes `usual`. That's the usual number
// rounded up, or 40% over it if that's more.
pub fn allowance(usual: Int, unit: Int) -> Int {
  require usual >= 0 and unit > 0
  claim result >= 1

  // A game that nearly matches its display is meant to match it, so each slip counts.
  if 10 * usual <= 11 * unit { return 1 }

  // Rounding ignores a fiftieth of a unit, or noise would turn 2.0001 ticks into 3.
  rounded_up = (50 * usual - unit).ceil_div(50 * unit)
  max(rounded_up, 14 * usual / (10 * unit))
}

pub fn find_hitches(display: Display, pace: Pace) -> List<Hitch> {
  tick_length = display.rate.interval()
  var hitches = List<Hitch>(), on_screen: Int? = none
  for next in 0..display.frame_count() {
    if display.hold(next) == 0 { continue }
    held = replace(edit on_screen, next) else continue

    (shortest, longest) = pace.intervals_near(held)
    from_tick = display.ready_tick(held)
    due_tick = from_tick + allowance(longest, tick_length)
    hitch = Hitch { held, next, from_tick, due_tick, to_tick: display.ready_tick(next) }
    jumps_too_far = next - held > allowance(tick_length, max(shortest, 1))
    if hitch.is_late() or jumps_too_far { hitches.push(hitch) }
  }

  hitches
}
