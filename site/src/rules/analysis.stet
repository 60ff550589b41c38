// All that the page works out from a recording at one refresh rate.
import ./display { Display, Tally }
import ./hitches { Hitch }
import ./pace { Pace }
import ./patterns { Pattern, find_patterns }
import ./rate { Rate }
import ./stutters { Stutter, find_stutters }

pub data Analysis {
  tally: Tally,
  stutters: List<Stutter>,
  judder: List<Hitch>,
  patterns: List<Pattern>,
}

pub fn analyze(display: Display, pace: Pace) -> Analysis {
  claim result.tally.shown + result.tally.skipped == display.recording.frames.size

  found = find_stutters(display, pace)
  Analysis {
    tally: display.tally(),
    patterns: find_patterns(found.stutters, display.rate),
    stutters: found.stutters,
    judder: found.judder,
  }
}

// The position of a group's stutter with the longest freeze, or of the earliest if several tie.
pub fn Analysis.worst(self, group: Group) -> Int? {
  @members(group).max_by(at => (@stutters[at].freeze, -at))
}

// The pattern that a stutter belongs to, if there is one.
pub fn Analysis.pattern_of(self, stutter: Int) -> Int? {
  try @patterns.find_where(pattern => {
    pattern.members.get(pattern.members.partition_point(member => member < stutter)) == stutter
  })
}

// A choice among the stutters: all of them, those of one pattern, or those of none.
pub type Group = all | pattern(Int) | irregular

pub fn Analysis.members(self, group: Group) -> List<Int> {
  positions = List.filled_by(@stutters.size, at => Int(at))
  match group {
    :all => positions
    :pattern(at) => @patterns.get(at)?.members else []
    :irregular => positions.filter(at => @pattern_of(at) is none)
  }
}

// The positions of the stutter, and of the hitch in it, during which a frame was awaited.
pub fn Analysis.locate(self, frame: Int) -> (Int, Int)? {
  at = @stutters.partition_point(stutter => stutter.hitches[0].held < frame) - 1
  stutter = try @stutters.get(at)
  (at, try stutter.hitches.find_where(hitch => hitch.held < frame <= hitch.next))
}

// What a click means: of these stutters' hitches that are within `reach` of a time, the longest.
pub fn Analysis.hitch_near(self, among: [Int], rate: Rate, time: Int, reach: Int) -> Hitch? {
  near = among.flat_map(at => @stutters[at].hitches).filter(hitch => {
    rate.time_of(hitch.from_tick) - reach <= time <= rate.time_of(hitch.to_tick) + reach
  })

  near.max_by(hitch => (hitch.repeats(), -(rate.time_of(hitch.due_tick) - time).abs()))
}
