// Which stage made a frame late, and by how much. Graphics has to finish by the tick at which the
// frame is due. Working back from there, the processor has to leave graphics its usual time, and
// the game has to start the frame soon enough to leave the processor its own.
import ./display { Display, skipped_frames_share_a_tick }
import ./hitches { Hitch, is_hitch }
import ./pace { Pace, Usual }
import ./rate { exact_time }
import ./recording { Frame }

// `late_start` is time in which neither stage had the frame, and `bunching` is for frames that were
// skipped though none was late.
pub table Cause | label: Str {
  processor     | "Processor"
  graphics      | "Graphics"
  late_start    | "Late start"
  bunching      | "Bunching"
}

// The last three fields share out the time by which the frame missed `deadline`.
pub data Miss { deadline: Int, cpu_deadline: Int, late_start: Int, processor: Int, graphics: Int }

pub fn Miss.overrun(self) -> Int { @late_start + @processor + @graphics }

pub fn Miss.share(self, cause: Cause) -> Int {
  match cause {
    :processor => @processor
    :graphics => @graphics
    :late_start => @late_start
    :bunching => 0
  }
}

// How far past its own deadline a stage ended, which includes any delay that it was handed.
pub fn Miss.lateness(self, cause: Cause) -> Int {
  match cause {
    :late_start => @late_start
    :processor => @late_start + @processor
    :graphics => @overrun()
    :bunching => 0
  }
}

pub fn Miss.cause(self) -> Cause {
  claim @share(result) == max(@processor, max(@graphics, @late_start))

  // A tie goes to the processor, and then to graphics.
  claim (result == :processor) == (@processor >= @graphics and @processor >= @late_start)
  claim (result == :graphics) == (@graphics > @processor and @graphics >= @late_start)
  claim (result == :late_start) == (@late_start > @processor and @late_start > @graphics)

  if @processor >= max(@graphics, @late_start) { return :processor }
  if @graphics >= @late_start { :graphics } else { :late_start }
}

// `before` is the frame that stayed on screen while `late` was awaited.
pub fn find_miss(before: Frame, late: Frame, deadline: Int, usual: Usual) -> Miss {
  require before.finish() <= deadline < late.finish()
  require late.handover == max(late.cpu_end(), before.finish())

  // The shares are never negative, and add up to exactly how late the frame was.
  claim result.late_start >= 0 and result.processor >= 0 and result.graphics >= 0
  claim result.late_start + result.processor + result.graphics
    == late.handover + late.gpu - deadline

  // Working back from the tick, each stage is left the time that it took, up to a tenth over its
  // usual time. Nothing is due before the stage that it waits for is free.
  spec gpu_budget = min(late.gpu, 11 * usual.gpu / 10)
  spec cpu_budget = min(late.cpu, 11 * usual.cpu / 10)
  claim result.deadline == deadline
  claim result.cpu_deadline == max(deadline - gpu_budget, before.handover + before.gpu)

  // The figure that the page gives for each stage is how far past its own deadline it was.
  claim result.lateness(:graphics) == late.handover + late.gpu - deadline
  claim result.lateness(:processor) == max(0, late.start + late.cpu - result.cpu_deadline)
  claim result.lateness(:late_start)
    == max(0, late.start - max(result.cpu_deadline - cpu_budget, before.handover))

  // A frame that was ready before graphics could take it is all graphics' fault.
  claim if late.cpu_end() <= before.finish() { result.processor == 0 and result.late_start == 0 }

  // A stage isn't blamed if it took at most a tenth over its usual time, and was free in time to.
  claim if 10 * late.gpu <= 11 * usual.gpu and before.finish() + late.gpu <= deadline {
    result.graphics == 0
  }

  claim if 10 * late.cpu <= 11 * usual.cpu and before.handover + late.cpu <= result.cpu_deadline {
    result.processor == 0
  }

  // A start is only late by time in which the processor was free.
  claim result.late_start <= max(0, late.start - before.handover)

  cpu_deadline = max(deadline - min(with_leeway(usual.gpu), late.gpu), before.finish())
  handed_over_late = max(0, late.cpu_end() - cpu_deadline)
  start_deadline = cpu_deadline - min(with_leeway(usual.cpu), late.cpu)
  late_start = max(0, late.start - max(start_deadline, before.handover))

  Miss {
    deadline,
    cpu_deadline,
    late_start,
    processor: handed_over_late - late_start,
    graphics: late.finish() - deadline - handed_over_late,
  }
}

// A stage's time always varies a little. Without some leeway, that would get the blame whenever a
// game's starts had drifted up against a tick.
fn with_leeway(usual: Int) -> Int { usual + usual / 10 }

// Why the frame after the held one was late, or none if it wasn't.
pub fn miss_of(display: Display, pace: Pace, hitch: Hitch) -> Miss? {
  spec recorded = display.recording.frames
  claim (result is none) == (hitch.to_tick <= hitch.due_tick)

  // The frame was due at the hitch's due tick, and is judged by what's usual in its own stretch.
  claim if result is some(miss) {
    miss.deadline == exact_time(display.rate, hitch.due_tick)
      and miss == find_miss(
        recorded[hitch.held],
        recorded[hitch.held + 1],
        miss.deadline,
        pace.at(hitch.held + 1),
      )
  }

  if not hitch.is_late() { return none }
  frames = display.recording.frames
  deadline = display.rate.time_of(hitch.due_tick)
  find_miss(frames[hitch.held], frames[hitch.held + 1], deadline, pace.at(hitch.held + 1))
}

// The frame that gets the blame is the first that wasn't finished by the deadline.
pub proof fn the_right_frame_is_blamed(display: Display, pace: Pace, hitch: Hitch) {
  require is_hitch(display, pace, hitch) and hitch.is_late()
  claim display.recording.frames[hitch.held].finish()
    <= display.rate.time_of(hitch.due_tick)
    < display.recording.frames[hitch.held + 1].finish()

  skipped_frames_share_a_tick(display, hitch.held, hitch.next)
}

pub fn cause_of(display: Display, pace: Pace, hitch: Hitch) -> Cause {
  claim (result == :bunching) == (hitch.to_tick <= hitch.due_tick)
  claim if miss_of(display, pace, hitch) is some(miss) {
    result == miss.cause() and miss.share(result) > 0
  }

  miss_of(display, pace, hitch)?.cause() else :bunching
}
