// A stutter is a group of hitches that come so close together that a player feels them as one.
import ./blame { Cause, Miss, find_miss }
import ./display { Display }
import ./hitches { Hitch, find_hitches }
import ./pace { Pace }
import ./rate { millisecond }

const longest_gap = 200 * millisecond

// `start` is when it first showed, and `end` is when the screen last caught up. `worst` is the
// position in `hitches` of the one that stands for it, which `cause` and `freeze` describe.
pub data Stutter {
  hitches: List<Hitch>,
  worst: Int,
  cause: Cause,
  freeze: Int,
  start: Int,
  end: Int,
}

pub fn Stutter.worst_hitch(self) -> Hitch { @hitches[@worst] }
pub fn Stutter.repeats(self) -> Int { @hitches.sum(hitch => hitch.repeats()) }
pub fn Stutter.skipped(self) -> Int { @hitches.sum(hitch => hitch.skipped()) }

pub fn find_stutters(display: Display, pace: Pace) -> List<Stutter> {
  groups = group(find_hitches(display, pace), display.rate.tick_by(longest_gap))
  groups.map(members => describe(display, pace, members))
}

fn group(found: [Hitch], gap_ticks: Int) -> List<List<Hitch>> {
  // No hitch is lost, counted twice or put out of order.
  claim result.flat_map(members => members) == found
  claim every members in result { members.size > 0 }

  var groups = List<List<Hitch>>(), from = 0
  for at, hitch in found {
    invariant 0 <= from <= at and groups.flat_map(members => members) == found[..from]

    is_last = at + 1 == found.size or found[at + 1].first_bad_tick() - hitch.to_tick > gap_ticks
    if is_last {
      groups.push(found[from..at + 1])
      from = at + 1
    }
  }

  groups
}

fn describe(display: Display, pace: Pace, members: [Hitch]) -> Stutter {
  var worst = 0
  for at, hitch in members {
    if severity(hitch) > severity(members[worst]) { worst = at }
  }

  Stutter {
    hitches: members,
    worst,
    cause: cause_of(display, pace, members[worst]),
    freeze: freeze_of(display, members[worst]),
    start: display.rate.time_of(members[0].first_bad_tick()),
    end: display.rate.time_of(members[members.size - 1].to_tick),
  }
}

fn severity(hitch: Hitch) -> (Bool, Int, Int) {
  (hitch.is_late(), hitch.repeats(), hitch.skipped())
}

// How long the picture stood still.
pub fn freeze_of(display: Display, hitch: Hitch) -> Int {
  display.rate.time_of(hitch.to_tick - hitch.from_tick)
}

// Why the frame after the held one was late, or none if it wasn't.
pub fn miss_of(display: Display, pace: Pace, hitch: Hitch) -> Miss? {
  if not hitch.is_late() { return none }
  frames = display.recording.frames
  deadline = display.rate.time_of(hitch.due_tick)
  find_miss(frames[hitch.held], frames[hitch.held + 1], deadline, pace.at(hitch.held + 1))
}

pub fn cause_of(display: Display, pace: Pace, hitch: Hitch) -> Cause {
  miss_of(display, pace, hitch)?.cause() else :bunching
}
