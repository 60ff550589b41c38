// Which frame is on screen at each refresh tick. A tick shows the newest frame that has finished,
// so a frame repeats until another is ready, and is skipped if another is ready before its turn.
import ./rate { Rate }
import ./recording { Recording }

pub data Display { recording: Recording, rate: Rate }

// The claims below rest on these two definitions, which round nothing and share no code with the
// functions that they judge.
spec fn is_finished(display: Display, index: Int, tick: Int) -> Bool {
  frame = display.recording.frames.get(index) else return false
  (frame.handover + frame.gpu) * display.rate.centihertz <= tick * 100_000_000
}

spec fn is_newest_finished(display: Display, index: Int, tick: Int) -> Bool {
  newer_frames_are_unfinished = every newer in index + 1..display.recording.frames.size {
    not is_finished(display, newer, tick)
  }

  is_finished(display, index, tick) and newer_frames_are_unfinished
}

// The first tick at which a frame is finished, for claims about any frame at all.
pub spec fn first_tick_of(display: Display, index: Int) -> Int {
  opaque

  claim if 0 <= index < display.recording.frames.size {
    is_finished(display, index, result) and not is_finished(display, index, result - 1)
  }

  frame = display.recording.frames.get(index) else return 0
  ((frame.handover + frame.gpu) * display.rate.centihertz).ceil_div(100_000_000)
}

pub spec fn is_shown(display: Display, index: Int) -> Bool {
  opaque

  claim result
    == (0 <= index < display.recording.frames.size
      and (index + 1 == display.recording.frames.size
        or first_tick_of(display, index) < first_tick_of(display, index + 1)))

  is_newest_finished(display, index, first_tick_of(display, index))
}

pub proof fn skipped_frames_share_a_tick(display: Display, held: Int, next: Int) {
  require 0 <= held < next < display.recording.frames.size
  require every between in held + 1..next { not is_shown(display, between) }
  claim first_tick_of(display, held + 1) == first_tick_of(display, next)

  if held + 1 < next { skipped_frames_share_a_tick(display, held, next - 1) }
}

pub fn Display.set_rate(edit self, rate: Rate) {
  // Changing the refresh rate never alters the recorded timings.
  claim @rate == rate and identical(@recording, old @recording)

  @rate = rate
}

pub fn Display.frame_count(self) -> Int { @recording.frames.size }

// The first tick at which a frame is finished.
pub fn Display.ready_tick(self, index: Int) -> Int {
  claim every tick: Int { (result <= tick) == is_finished(self, index, tick) }
  claim result == first_tick_of(self, index)

  @rate.tick_from(@recording.frames[index].finish())
}

// The tick at which a newer frame takes over. The session ends one tick after its last frame shows.
pub fn Display.replaced_tick(self, index: Int) -> Int {
  require 0 <= index < @frame_count()

  // The page draws a frame from its ready tick up to this one, and those are just the ticks it has.
  claim every tick: Int {
    if not is_finished(self, @frame_count() - 1, tick - 1) {
      (is_finished(self, index, tick) and tick < result) == is_newest_finished(self, index, tick)
    }
  }

  if index + 1 < @frame_count() { @ready_tick(index + 1) } else { @ready_tick(index) + 1 }
}

// The session's ticks are those from `first_tick` up to, and not including, `end_tick`.
pub fn Display.first_tick(self) -> Int { @ready_tick(0) }
pub fn Display.end_tick(self) -> Int { @replaced_tick(@frame_count() - 1) }
pub fn Display.duration(self) -> Int { @rate.time_of(@end_tick()) }

// How many ticks a frame stays on screen, which is 0 if it's skipped.
pub fn Display.hold(self, index: Int) -> Int {
  // A frame is skipped just when a newer one has finished by its own first tick.
  claim (result > 0) == is_newest_finished(self, index, @ready_tick(index))
  claim result >= 0 and (result > 0) == is_shown(self, index)

  @replaced_tick(index) - @ready_tick(index)
}

// The frame that's on screen at a tick, or none if no frame has finished yet.
pub fn Display.frame_at(self, tick: Int) -> Int? {
  claim (result is not none) == is_finished(self, 0, tick)
  claim if result is some(index) { is_newest_finished(self, index, tick) }

  finished = @recording.finished_by(@rate.time_of(tick))
  if finished == 0 { none } else { finished - 1 }
}

// `frame_at` finds a frame for each tick, and this says that there's never a second one.
pub proof fn a_tick_has_only_one_frame(display: Display, tick: Int, one: Int, other: Int) {
  require is_newest_finished(display, one, tick) and is_newest_finished(display, other, tick)
  claim one == other
}

// `repeats` counts the ticks that show the same frame as the tick before.
pub data Tally { shown: Int = 0, skipped: Int = 0, repeats: Int = 0 }

pub fn Display.tally(self) -> Tally {
  claim result.shown + result.skipped == @frame_count()
  claim result.shown == range_list(0, @frame_count()).count(index => @hold(index) > 0)
  claim result.shown + result.repeats == @end_tick() - @first_tick()

  var tally = Tally {}
  for index in 0..@frame_count() {
    invariant tally.shown == range_list(0, index).count(earlier => @hold(earlier) > 0)
    invariant @first_tick() + tally.shown + tally.repeats
      == (if index == 0 { @first_tick() } else { @replaced_tick(index - 1) })

    hold = @hold(index)
    if hold == 0 {
      tally.skipped += 1
    } else {
      tally.shown += 1
      tally.repeats += hold - 1
    }
  }

  tally
}
