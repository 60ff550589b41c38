// All that the page works out from a recording at one refresh rate.
//
// An Analysis knows of no limit, so its own lists have the hidden stutters too. Of the lists that
// are made from them, each says in its name whether it's `with_hidden` or just what's `left`.
import ./blame { cause_of }
import ./display { Display, Tally }
import ./hitches { Hitch, find_hitches, is_spike_by_times, is_hitch, is_plainly_frozen }
import ./limit { Limit, is_hidden }
import ./pace { Pace }
import ./patterns {
  Pattern, are_patterns, find_irregular, find_pattern_with, find_patterns, is_irregular,
}
import ./rate { Rate }
import ./recording { is_backed_up }
import ./rhythm { is_ascending }
import ./slowdowns { Slowdown, find_slowdowns, is_slowdown }
import ./stutters { Stutter, are_made_of, find_stutters }

pub type Analysis {
  pub readonly tally: Tally,
  pub readonly stutters: List<Stutter>,
  pub readonly judder: List<Hitch>,
  pub readonly patterns: List<Pattern>,
  irregular: List<Int>,
  pub readonly slowdowns: List<Slowdown>,
  pub readonly runs_unevenly: Bool,
  pub readonly backed_up: Int,
}
  claim are_patterns(@patterns, @stutters)
  claim is_ascending(@irregular)
  claim every at: Int {
    @irregular.has(at) == (0 <= at < @stutters.size and is_irregular(at, @patterns))
  }

pub fn analyze(display: Display, pace: Pace) -> Analysis {
  claim result.tally.shown + result.tally.skipped == display.recording.frames.size
  claim result.tally == display.tally()
  claim are_made_of(result.stutters, result.judder, find_hitches(display, pace), display.rate)
  claim every stutter in result.stutters {
    stutter.cause == cause_of(display, pace, stutter.worst_hitch())
  }

  // Every hitch on screen is in exactly one stutter or is judder, and nothing else is in either.
  spec reported = result.stutters.flat_map(stutter => stutter.hitches) + result.judder
  claim every hitch: Hitch {
    reported.count_of(hitch) == (if is_hitch(display, pace, hitch) { 1 } else { 0 })
  }

  // A spike is never judder.
  claim every hitch in result.judder { not is_spike_by_times(display, pace, hitch) }

  // A session with a plain freeze is never called smooth.
  claim if result.stutters.is_empty() and result.judder.is_empty() {
    every frame in 0..display.frame_count() - 1 { not is_plainly_frozen(display, pace, frame) }
  }

  // Nor is one that slows down, or whose frames usually last between 1.1 and 1.9 ticks.
  spec is_uneven =
    11 * display.rate.interval() < 10 * pace.overall_interval() < 19 * display.rate.interval()
  claim result.runs_unevenly == is_uneven
  claim if result.verdict() == :smooth {
    not is_uneven
      and every slowdown: Slowdown { not is_slowdown(display.recording, pace, slowdown) }
  }

  // Nor is one with a frame that's backed up, whatever the limit.
  claim every limit: Limit? {
    if result.verdict(limit: limit) == :smooth {
      every at in 0..display.frame_count() { not is_backed_up(display.recording.frames, at) }
    }
  }

  // The refresh rate has no say in the slowdowns, or in how many frames are backed up.
  claim result.slowdowns == find_slowdowns(display.recording, pace)
  claim result.backed_up == display.recording.backed_up_count()

  found = find_stutters(display, pace)
  patterns = find_patterns(found.stutters, display.rate)
  tick = display.rate.interval()
  Analysis {
    tally: display.tally(),
    irregular: find_irregular(patterns, found.stutters),
    patterns,
    stutters: found.stutters,
    judder: found.judder,
    slowdowns: find_slowdowns(display.recording, pace),
    runs_unevenly: 11 * tick < 10 * pace.overall_interval() < 19 * tick,
    backed_up: display.recording.backed_up_count(),
  }
}

pub type Verdict =
  | stutters(Int)
  | slows_down(Int)
  | judders
  | runs_unevenly
  | backs_up
  | all_hidden
  | smooth

// The worst that's true of a session, going by the stutters that are left.
pub fn Analysis.verdict(self, limit: Limit? = none) -> Verdict {
  // No limit makes a session that stutters look smooth.
  claim (result == :smooth)
    == (@stutters.size + @slowdowns.size + @judder.size == 0
      and not @runs_unevenly
      and @backed_up == 0)
  spec count = @left(:all, limit).size
  claim if result is :stutters(said) { said == count and said > 0 } else { count == 0 }

  left = @left(:all, limit).size
  if left > 0 { return :stutters(left) }
  if not @slowdowns.is_empty() { return :slows_down(@slowdowns.size) }
  if not @judder.is_empty() { return :judders }
  if @runs_unevenly { return :runs_unevenly }
  if @backed_up != 0 { return :backs_up }
  if @stutters.is_empty() { :smooth } else { :all_hidden }
}

// Of a subset's stutters that are left, the position of the one with the longest freeze, or of the
// earliest if several tie.
pub fn Analysis.worst(self, subset: Subset, limit: Limit? = none) -> Int? {
  claim (result is none) == @left(subset, limit).is_empty()
  claim if result is some(worst) {
    @left(subset, limit).has(worst) and every at in @with_hidden(subset) {
      @stutters[at].freeze < @stutters[worst].freeze
        or (@stutters[at].freeze == @stutters[worst].freeze and at >= worst)
    }
  }

  @left(subset, limit).max_by(at => (@stutters[at].freeze, -at))
}

// The pattern that a stutter belongs to, if there is one.
pub fn Analysis.pattern_of(self, stutter: Int) -> Int? {
  claim every at, pattern in @patterns { (result == at) == pattern.members.has(stutter) }
  claim if result is some(at) { 0 <= at < @patterns.size }

  find_pattern_with(@patterns, stutter)
}

// A choice among the stutters: all of them, those of one pattern, or those of none.
pub type Subset = all | pattern(Int) | irregular

spec fn is_in_subset(analysis: Analysis, stutter: Int, subset: Subset) -> Bool {
  if not (0 <= stutter < analysis.stutters.size) { return false }
  match subset {
    :all => true
    :pattern(at) => analysis.patterns.get(at) is some(pattern) and pattern.members.has(stutter)
    :irregular => is_irregular(stutter, analysis.patterns)
  }
}

// The positions of a subset's stutters, whether or not they're hidden.
pub fn Analysis.with_hidden(self, subset: Subset) -> List<Int> {
  // Each stutter is in just one of the rows under the strip.
  claim is_ascending(result)
  claim every stutter: Int { result.has(stutter) == is_in_subset(self, stutter, subset) }

  match subset {
    :all => List.filled_by(@stutters.size, at => Int(at))
    :pattern(at) => @patterns.get(at)?.members else []
    :irregular => @irregular
  }
}

// The positions of a subset's stutters that a limit doesn't hide.
pub fn Analysis.left(self, subset: Subset, limit: Limit?) -> List<Int> {
  claim is_ascending(result)
  claim every stutter: Int {
    result.has(stutter)
      == (is_in_subset(self, stutter, subset)
        and (if limit is some(ms) { @stutters[stutter].freeze >= ms * 1000 }))
  }

  @with_hidden(subset).filter(at => not is_hidden(@stutters[at], limit))
}

pub fn Analysis.hidden_count(self, limit: Limit?) -> Int {
  // Every stutter is either left or counted as hidden, and never both.
  claim result + @left(:all, limit).size == @stutters.size

  @with_hidden(:all).count(at => is_hidden(@stutters[at], limit))
}

// The positions of the patterns that have a stutter left.
pub fn Analysis.patterns_left(self, limit: Limit?) -> List<Int> {
  claim is_ascending(result)
  claim every at: Int {
    result.has(at) == (0 <= at < @patterns.size and @left(:pattern(at), limit).size > 0)
  }

  List.filled_by(@patterns.size, at => Int(at)).filter(at => @left(:pattern(at), limit).size > 0)
}

// What a hitch belongs to: the stutter at some position, or the session's judder.
pub type Owner = stutter(Int) | judder

pub fn Analysis.hitches_of(self, owner: Owner) -> [Hitch] {
  match owner {
    :stutter(at) => @stutters[at].hitches
    :judder => @judder
  }
}

// The hitch during which a frame was awaited, as its owner and its position there.
pub fn Analysis.locate(self, frame: Int) -> (Owner, Int)? {
  if awaiting(@judder, frame) is some(hitch_at) { return (:judder, hitch_at) }
  at = @stutters.partition_point(stutter => stutter.hitches[0].held < frame) - 1
  stutter = try @stutters.get(at)
  (:stutter(at), try awaiting(stutter.hitches, frame))
}

fn awaiting(among: [Hitch], frame: Int) -> Int? {
  at = among.partition_point(hitch => hitch.next < frame)
  if (try among.get(at)).held < frame { at } else { none }
}

// What a click means: of a subset's hitches that are left and within `reach` of a time, the
// longest. With no subset singled out and no such stutter near, it may be judder.
pub fn Analysis.hitch_near(
  self,
  subset: Subset,
  rate: Rate,
  time: Int,
  reach: Int,
  limit: Limit? = none,
) -> Hitch? {
  among = @left(subset, limit).flat_map(at => @stutters[at].hitches)
  found = longest_near(among, rate, time, reach)
  if found is none and subset == :all { longest_near(@judder, rate, time, reach) } else { found }
}

fn longest_near(among: [Hitch], rate: Rate, time: Int, reach: Int) -> Hitch? {
  near = among.filter(hitch => {
    rate.time_of(hitch.from_tick) - reach <= time <= rate.time_of(hitch.to_tick) + reach
  })

  near.max_by(hitch => (hitch.repeats(), -(rate.time_of(hitch.due_tick) - time).abs()))
}
