// A hitch is one break in the game's pace on screen: a frame that stayed too long, or a jump over
// too many skipped frames. A game that's slower than its display repeats frames all the time, and a
// faster one skips them all the time, so only what's beyond that counts.
import ./display { Display }
import ./pace { Pace }

// Frame `held` was on screen from `from_tick`, until frame `next` replaced it at `to_tick`. To keep
// the pace, a new frame was due by `due_tick`. It's a spike if that frame was late and also came
// over one and a half usual intervals after `held`, so that it didn't merely drift past a tick.
pub data Hitch { held: Int, next: Int, from_tick: Int, due_tick: Int, to_tick: Int, is_spike: Bool }

pub fn Hitch.is_late(self) -> Bool { @to_tick > @due_tick }
pub fn Hitch.repeats(self) -> Int { @to_tick - @from_tick - 1 }
pub fn Hitch.skipped(self) -> Int { @next - @held - 1 }

// The first tick that a player could see was wrong.
pub fn Hitch.first_bad_tick(self) -> Int { min(@due_tick, @to_tick) }

// How many whole `unit`s something may take, if it usually takes `usual`. That's the usual number
// rounded up, or 40% over it if that's more.
pub fn allowance(usual: Int, unit: Int) -> Int {
  require usual >= 0 and unit > 0
  claim result >= 1

  // A game that nearly matches its display is meant to match it, so each slip counts.
  if 10 * usual <= 11 * unit { return 1 }

  // Rounding ignores a fiftieth of a unit, or noise would turn 2.0001 ticks into 3.
  rounded_up = (50 * usual - unit).ceil_div(50 * unit)
  max(rounded_up, 14 * usual / (10 * unit))
}

pub spec fn are_in_order(found: [Hitch]) -> Bool {
  every later in 0..found.size {
    every earlier in 0..later { found[earlier].to_tick < found[later].first_bad_tick() }
  }
}

pub fn find_hitches(display: Display, pace: Pace) -> List<Hitch> {
  claim are_in_order(result)

  (frames, tick_length) = (display.recording.frames, display.rate.interval())
  var hitches = List<Hitch>(), on_screen: Int? = none
  for next in 0..display.frame_count() {
    invariant are_in_order(hitches)
    invariant if on_screen is some(shown) {
      0 <= shown < next
        and display.hold(shown) > 0
        and every earlier in hitches { earlier.to_tick <= display.ready_tick(shown) }
    } else {
      hitches.is_empty()
    }

    if display.hold(next) == 0 { continue }
    held = replace(edit on_screen, next) else continue

    (shortest, longest) = pace.intervals_near(held)
    from_tick = display.ready_tick(held)
    due_tick = from_tick + allowance(longest, tick_length)
    to_tick = display.ready_tick(next)
    is_spike =
      to_tick > due_tick and 2 * (frames[held + 1].finish() - frames[held].finish()) > 3 * longest
    hitch = Hitch { held, next, from_tick, due_tick, to_tick, is_spike }
    jumps_too_far = next - held > allowance(tick_length, max(shortest, 1))
    if hitch.is_late() or jumps_too_far { hitches.push(hitch) }
  }

  hitches
}
