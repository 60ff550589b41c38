// The line under the close-up. It describes the frame under the pointer, or else explains the
// marks.
import ../rules/wording { count, frame_number, length }
import ../state/replay
import ../state/session
import ./lanes { Lane }
import ./replay_track { ReplayCaption }

// The frame that a lane had most recently begun at a time.
pub fn frame_under(lane: Lane, time: Int) -> Int? {
  display = session.display
  begun: Int = match lane {
    :processor => display.recording.frames.partition_point(frame => frame.start <= time)
    :graphics => display.recording.frames.partition_point(frame => frame.handover <= time)
    :screen => return display.frame_at(display.rate.tick_by(time))
  }

  if begun == 0 { none } else { begun - 1 }
}

pub view Readout(pointed_at: Int?, shows_frames: Bool) {
  <div id="readout">
    if pointed_at is some(index) and session.display.recording.frames.get(index) is some(frame) {
      hold = session.display.hold(index)
      <b>"Frame {frame_number(index)}: "</b>
      "processor {length(frame.cpu)}, graphics {length(frame.gpu)}, "
      if hold == 0 { "skipped" } else { "on screen for {count(hold, "tick")}" }
    } else if replay.is_playing {
      <ReplayCaption/>
    } else {
      <ul class="legend muted">
        if shows_frames {
          <li><span class="tick"></span>"Refresh tick"</li>
          <li><span class="due"></span>"Deadline"</li>
          <li><span class="skip" aria-hidden="true">"✕"</span>"Skipped frame"</li>
        } else {
          <li>"Each bar is the longest time there. Click a spike to zoom in."</li>
        }
        <li class="hint">"Drag to pan. Scroll or pinch to zoom."</li>
      </ul>
    }
  </div>
}
