// The recorded frames, laid out in time. Nothing here knows of a display or its refresh rate.
//
// A frame passes through two stages. The processor prepares it, and hands it over once graphics has
// finished the frame before. The processor is then free to begin the next one.

pub type Micros = Int where it >= 0

pub data Frame { start: Micros, cpu: Micros, handover: Micros, gpu: Micros }

pub fn Frame.cpu_end(self) -> Int { @start + @cpu }
pub fn Frame.finish(self) -> Int { @handover + @gpu }

pub type Recording { pub readonly frames: List<Frame> }
  claim @frames.size > 0
  // Graphics never begins a frame that the processor is still preparing.
  claim every frame in @frames { frame.cpu_end() <= frame.handover }
  // Graphics draws one frame at a time, so frames finish in the order they were recorded.
  claim every later in 0..@frames.size {
    every earlier in 0..later { @frames[earlier].finish() <= @frames[later].handover }
  }
  // Graphics takes each frame as soon as it can, so no delay is left for nobody to be blamed for.
  claim every at in 1..@frames.size {
    @frames[at].handover == max(@frames[at].cpu_end(), @frames[at - 1].finish())
  }

// A recording of just its first frame.
pub fn Recording.new(cpu: Micros, gpu: Micros) -> Recording {
  claim result.frames == [Frame { start: 0, cpu, handover: cpu, gpu }]

  Recording { frames: [Frame { start: 0, cpu, handover: cpu, gpu }] }
}

pub fn Recording.add(edit self, start: Micros, cpu: Micros, gpu: Micros) {
  claim @frames == old @frames + [@last()]
  claim @last().start == start and @last().cpu == cpu and @last().gpu == gpu

  handover = max(start + cpu, @last().finish())
  @frames.push(Frame { start, cpu, handover, gpu })
}

pub fn Recording.last(self) -> Frame { @frames[@frames.size - 1] }

// When the processor is free to begin another frame.
pub fn Recording.next_start(self) -> Micros { @last().handover }

// How many frames have finished at `time`, counting one that finishes at that very moment.
pub fn Recording.finished_by(self, time: Int) -> Int {
  claim 0 <= result <= @frames.size
  claim every index in 0..@frames.size { (index < result) == (@frames[index].finish() <= time) }

  @frames.partition_point(frame => frame.finish() <= time)
}

// A frame is backed up if five or more earlier frames are unfinished when it starts.
pub spec fn is_backed_up(frames: [Frame], at: Int) -> Bool {
  frames[..at].count(earlier => earlier.finish() > frames[at].start) >= 5
}

pub fn Recording.backed_up_count(self) -> Int {
  claim result == range_list(0, @frames.size).count(at => is_backed_up(@frames, at))
  claim (result == 0) == (every at in 0..@frames.size { not is_backed_up(@frames, at) })

  var count = 0
  for at, frame in @frames {
    invariant count == range_list(0, at).count(done => is_backed_up(@frames, done))

    proof fifth_before_decides(self, at)
    if at >= 5 and @frames[at - 5].finish() > frame.start { count += 1 }
  }

  count
}

// Frames finish in order, so five are unfinished just when the fifth before is.
proof fn fifth_before_decides(recording: Recording, at: Int) {
  require 0 <= at < recording.frames.size

  spec (frames, start) = (recording.frames, recording.frames[at].start)
  claim is_backed_up(frames, at) == (at >= 5 and frames[at - 5].finish() > start)

  if at >= 5 {
    if frames[at - 5].finish() > start {
      prove frames[at - 5..at].count(earlier => earlier.finish() > start) == 5
    } else {
      prove frames[..at] == frames[..at - 4] + frames[at - 4..at]
    }
  }
}

// The time from the first finished frame to the last.
pub fn Recording.elapsed(self) -> Int { @last().finish() - @frames[0].finish() }

// What a frame counter would report. It's none unless some time passes between finished frames.
pub fn Recording.average_fps(self) -> F64? {
  if @elapsed() == 0 { return none }
  F64(@frames.size - 1) * 1_000_000.0 / F64(@elapsed())
}
