// A hitch is one break in the game's pace on screen: a frame that stayed too long, or a jump over
// too many skipped frames. A game that's slower than its display repeats frames all the time, and a
// faster one skips them all the time, so only what's beyond that counts.
import ./display { Display, first_tick_of, is_shown, skipped_frames_share_a_tick }
import ./pace { Pace }

// Frame `held` was on screen from `from_tick`, until frame `next` replaced it at `to_tick`. To keep
// the pace, a new frame was due by `due_tick`. It's a spike if that frame was late and also came
// over one and a half usual intervals after `held`, so that it didn't merely drift past a tick.
pub data Hitch { held: Int, next: Int, from_tick: Int, due_tick: Int, to_tick: Int, is_spike: Bool }

pub fn Hitch.is_late(self) -> Bool { @to_tick > @due_tick }
pub fn Hitch.repeats(self) -> Int { @to_tick - @from_tick - 1 }
pub fn Hitch.skipped(self) -> Int { @next - @held - 1 }

// The first tick that a player could see was wrong.
pub fn Hitch.first_bad_tick(self) -> Int { min(@due_tick, @to_tick) }

// How long the picture stood still.
pub fn freeze_of(display: Display, hitch: Hitch) -> Int {
  display.rate.time_of(hitch.to_tick - hitch.from_tick)
}

// Whether something that usually takes `usual` may take `count` whole `unit`s.
spec fn is_explained(count: Int, unit: Int, usual: Int) -> Bool {
  is_aiming_at_one = 10 * usual <= 11 * unit
  needs_the_last_unit = 50 * (usual - (count - 1) * unit) > unit
  count <= 1 or (not is_aiming_at_one and (needs_the_last_unit or 10 * count * unit <= 14 * usual))
}

// How many whole `unit`s something may take, if it usually takes `usual`. That's the usual number
// rounded up, or 40% over it if that's more.
pub fn allowance(usual: Int, unit: Int) -> Int {
  require usual >= 0 and unit > 0
  claim result >= 1
  claim every count: Int { (count <= result) == is_explained(count, unit, usual) }

  // Taking twice as long as usual is never excused.
  claim result == 1 or result * unit < 2 * usual

  // A game that nearly matches its display is meant to match it, so each slip counts.
  if 10 * usual <= 11 * unit { return 1 }

  // Rounding ignores a fiftieth of a unit, or noise would turn 2.0001 ticks into 3.
  rounded_up = (50 * usual - unit).ceil_div(50 * unit)
  max(rounded_up, 14 * usual / (10 * unit))
}

pub spec fn are_in_order(found: [Hitch]) -> Bool {
  every later in 0..found.size {
    every earlier in 0..later { found[earlier].to_tick < found[later].first_bad_tick() }
  }
}

// `held` came on screen at `from_tick`, and stayed until `next` replaced it at `to_tick`.
pub spec fn is_on_screen(display: Display, hitch: Hitch) -> Bool {
  hitch.held < hitch.next
    and is_shown(display, hitch.held)
    and is_shown(display, hitch.next)
    and hitch.from_tick == first_tick_of(display, hitch.held)
    and hitch.to_tick == first_tick_of(display, hitch.next)
    and every between in hitch.held + 1..hitch.next { not is_shown(display, between) }
}

// README.md's definition of a spike, which goes by the recorded times and not by the hitch's flag.
pub spec fn is_spike_by_times(display: Display, pace: Pace, hitch: Hitch) -> Bool {
  opaque

  held = display.recording.frames.get(hitch.held) else return false
  late = display.recording.frames.get(hitch.held + 1) else return false
  wait = late.handover + late.gpu - (held.handover + held.gpu)
  hitch.to_tick > hitch.due_tick and 2 * wait > 3 * pace.intervals_near(hitch.held).1
}

// README.md's definitions of a hitch, and of when its frame was due.
pub spec fn is_hitch(display: Display, pace: Pace, hitch: Hitch) -> Bool {
  opaque

  claim if result {
    is_on_screen(display, hitch) and hitch.from_tick < hitch.due_tick
  }

  claim if result { hitch.is_spike == is_spike_by_times(display, pace, hitch) }

  if not is_on_screen(display, hitch) { return false }
  (shortest, longest) = pace.intervals_near(hitch.held)
  tick = display.rate.interval()
  stays_too_long = not is_explained(hitch.to_tick - hitch.from_tick, tick, longest)
  jumps_too_far = not is_explained(hitch.next - hitch.held, max(shortest, 1), tick)

  (stays_too_long or jumps_too_far)
    and is_explained(hitch.due_tick - hitch.from_tick, tick, longest)
    and not is_explained(hitch.due_tick + 1 - hitch.from_tick, tick, longest)
    and hitch.is_spike == is_spike_by_times(display, pace, hitch)
}

// What any player would see, whatever the exact limits are: a frame that repeats until it has been
// on screen for twice its usual time.
pub spec fn is_plainly_frozen(display: Display, pace: Pace, frame: Int) -> Bool {
  ticks = first_tick_of(display, frame + 1) - first_tick_of(display, frame)
  ticks >= 2 and ticks * display.rate.interval() >= 2 * pace.intervals_near(frame).1
}

pub fn find_hitches(display: Display, pace: Pace) -> List<Hitch> {
  claim are_in_order(result)

  // Each hitch that's reported is real, and each real one is reported, just once.
  claim every hitch in result { is_hitch(display, pace, hitch) }
  claim every hitch: Hitch {
    if is_hitch(display, pace, hitch) { result.has(hitch) }
  }

  claim every hitch: Hitch { result.count_of(hitch) <= 1 }

  // No plain freeze is hidden.
  claim every frame in 0..display.frame_count() - 1 {
    if is_plainly_frozen(display, pace, frame) {
      any hitch in result { hitch.held == frame and hitch.is_late() }
    }
  }

  // A screen that shows the very next frame at the very next tick never raises an alarm.
  claim every hitch in result {
    hitch.to_tick > hitch.from_tick + 1 or hitch.next > hitch.held + 1
  }

  var hitches = List<Hitch>(), on_screen: Int? = none
  for next in 0..display.frame_count() {
    invariant every other: Hitch {
      if is_hitch(display, pace, other) and other.next < next { hitches.has(other) }
    }

    invariant every frame in 0..(on_screen else 0) {
      if is_plainly_frozen(display, pace, frame) {
        any found in hitches { found.held == frame and found.is_late() }
      }
    }

    invariant every skipped in (on_screen else -1) + 1..next { not is_shown(display, skipped) }
    invariant if on_screen is some(shown) {
      0 <= shown < next
        and is_shown(display, shown)
        and every earlier in hitches { earlier.to_tick <= first_tick_of(display, shown) }
    } else {
      hitches.is_empty()
    }

    if display.hold(next) == 0 { continue }
    held = replace(edit on_screen, next) else continue
    proof skipped_frames_share_a_tick(display, held, next)
    if hitch_between(display, pace, held, next) is some(hitch) { hitches.push(hitch) }
  }

  hitches
}

// `held` and `next` were shown one after the other.
fn hitch_between(display: Display, pace: Pace, held: Int, next: Int) -> Hitch? {
  proved require held < next and is_shown(display, held) and is_shown(display, next)
  proved require first_tick_of(display, held + 1) == first_tick_of(display, next)
  claim if result is some(found) {
    is_hitch(display, pace, found) and found.held == held and found.next == next
  }

  claim every other: Hitch {
    if is_hitch(display, pace, other) and other.held == held and other.next == next {
      result == other
    }
  }

  claim if is_plainly_frozen(display, pace, held) { result is some(found) and found.is_late() }

  (frames, tick_length) = (display.recording.frames, display.rate.interval())
  (shortest, longest) = pace.intervals_near(held)
  from_tick = display.ready_tick(held)
  due_tick = from_tick + allowance(longest, tick_length)
  to_tick = display.ready_tick(next)
  is_spike =
    to_tick > due_tick and 2 * (frames[held + 1].finish() - frames[held].finish()) > 3 * longest
  hitch = Hitch { held, next, from_tick, due_tick, to_tick, is_spike }
  jumps_too_far = next - held > allowance(tick_length, max(shortest, 1))
  if hitch.is_late() or jumps_too_far { hitch } else { none }
}
