// Which hitch is being explained, and which subset of stutters is being looked through.
import ../rules/analysis { Subset, Owner }
import ../rules/blame { Cause, Miss, cause_of, miss_of }
import ../rules/hitches { Hitch }
import ../rules/limit { is_hidden }
import ../rules/peaks { Freeze, freezes_of }
import ./session

// `hitch_at` is the hitch's position among its owner's.
pub data Chosen { owner: Owner, hitch_at: Int, hitch: Hitch, miss: Miss?, cause: Cause }

// The choice is kept as a frame, since that means the same thing at every refresh rate.
var awaited_frame: Int? = worst_hitch().map(hitch => hitch.held + 1)

live awaited = if @awaited_frame is some(frame) { describe(frame) } else { none }

live awaits_hidden =
  @awaited?.owner is some(:stutter(at)) and is_hidden(session.analysis.stutters[at], session.limit)

pub live chosen: Chosen? = if @awaits_hidden { none } else { @awaited }
pub live stutter_at: Int? = if @chosen?.owner is some(:stutter(at)) { at } else { none }

pub var subset = Subset.all
pub live left = session.left_in(@subset)

// The strip marks only the stutters that are left, and the close-up marks the hidden ones too.
pub live freezes_left = freezes_in(@left)
pub live freezes_with_hidden = freezes_in(session.analysis.with_hidden(@subset))

pub fn set_subset(subset: Subset) { @subset = subset }
pub fn choose(hitch: Hitch?) { @awaited_frame = hitch.map(it => it.held + 1) }

pub fn forget_if_hidden() {
  if @awaits_hidden { @awaited_frame = none }
}

pub fn worst_hitch() -> Hitch? {
  if session.analysis.worst(:all, limit: session.limit) is some(at) {
    return session.analysis.stutters[at].worst_hitch()
  }

  session.analysis.judder.max_by(hitch => (hitch.repeats(), -hitch.held))
}

fn freezes_in(stutters: [Int]) -> List<Freeze> {
  hitches = stutters.flat_map(at => session.analysis.stutters[at].hitches)
  freezes_of(session.display, session.pace, hitches)
}

fn describe(frame: Int) -> Chosen? {
  (owner, hitch_at) = try session.analysis.locate(frame)
  hitch = session.analysis.hitches_of(owner)[hitch_at]
  miss = miss_of(session.display, session.pace, hitch)
  Chosen { owner, hitch_at, hitch, miss, cause: cause_of(session.display, session.pace, hitch) }
}
