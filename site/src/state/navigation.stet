// The moves that someone can make, each of which keeps the other state in step.
import ../rules/hitches { Hitch }
import ../rules/recording { Recording }
import ../rules/samples { Sample }
import ./camera
import ./selection
import ./session

pub live previous = existing((selection.chosen?.at else 0) - 1)
pub live next = existing((selection.chosen?.at else -1) + 1)

fn existing(at: Int) -> Int? {
  if 0 <= at < session.analysis.stutters.size { at } else { none }
}

// Opens a sample, or with none, the person's own timings.
pub fn open(sample: Sample?) {
  session.open(sample)
  selection.choose(selection.worst_hitch())
  camera.jump_to(camera.framing(selection.worst_hitch()))
}

pub fn open_own(name: Str, recording: Recording) {
  session.keep_own(name, recording)
  open(none)
}

pub fn go_to_hitch(hitch: Hitch) {
  selection.choose(hitch)
  camera.jump_to(camera.framing(hitch))
}

pub fn go_to(stutter: Int?) {
  if stutter is some(at) { go_to_hitch(session.analysis.stutters[at].worst_hitch()) }
}
