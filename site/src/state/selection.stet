// Which stutter is being explained, and which group of them is being looked through.
import ../rules/analysis { Group }
import ../rules/blame { Cause, Miss }
import ../rules/hitches { Hitch }
import ../rules/peaks { spikes_of }
import ../rules/stutters { Stutter, cause_of, miss_of }
import ./session

// `at` is the stutter's position in the session, and `hitch_at` is the hitch's in the stutter.
pub data Chosen {
  at: Int,
  stutter: Stutter,
  hitch_at: Int,
  hitch: Hitch,
  miss: Miss?,
  cause: Cause,
}

// The choice is kept as a frame, since that means the same thing at every refresh rate.
var awaited_frame: Int? = worst_hitch().map(hitch => hitch.held + 1)

pub live chosen = if @awaited_frame is some(frame) { describe(frame) } else { none }

pub var group = Group.all
pub live members = session.analysis.members(@group)
live member_hitches = @members.flat_map(at => session.analysis.stutters[at].hitches)
pub live spikes = spikes_of(session.display, session.pace, @member_hitches)

pub fn set_group(group: Group) { @group = group }
pub fn choose(hitch: Hitch?) { @awaited_frame = hitch.map(it => it.held + 1) }

pub fn worst_hitch() -> Hitch? {
  session.analysis.stutters[try session.analysis.worst(:all)].worst_hitch()
}

fn describe(frame: Int) -> Chosen? {
  (at, hitch_at) = try session.analysis.locate(frame)
  stutter = session.analysis.stutters[at]
  hitch = stutter.hitches[hitch_at]
  miss = miss_of(session.display, session.pace, hitch)
  Chosen {
    at,
    stutter,
    hitch_at,
    hitch,
    miss,
    cause: cause_of(session.display, session.pace, hitch),
  }
}
