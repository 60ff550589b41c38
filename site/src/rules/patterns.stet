// A pattern is a set of stutters that have one cause and recur regularly, as a garbage collector's
// or an autosave's do.
import ./blame { Cause }
import ./rate { Rate }
import ./rhythm { are_disjoint, are_five_or_more, is_ascending }
import ./stutters { Stutter, are_in_turn }

// `members` are positions in the list of stutters, in order. No limit has a say in them.
pub data Pattern { cause: Cause, period: Int, members: List<Int> }

// Each pattern has five or more stutters, in order and all of its cause, and no stutter is in two.
pub spec fn are_patterns(patterns: [Pattern], stutters: [Stutter]) -> Bool {
  (every pattern in patterns { is_pattern(pattern, stutters) })
    and every later in 0..patterns.size {
      every earlier in 0..later {
        are_disjoint(patterns[earlier].members, patterns[later].members)
      }
    }
}

pub spec fn is_pattern(pattern: Pattern, stutters: [Stutter]) -> Bool {
  pattern.period > 0
    and are_five_or_more(pattern.members, stutters.size)
    and every member in pattern.members { stutters[member].cause == pattern.cause }
}

// The position of the pattern that a stutter belongs to, if there is one.
pub fn find_pattern_with(patterns: [Pattern], stutter: Int) -> Int? {
  try patterns.find_where(pattern => {
    pattern.members.get(pattern.members.partition_point(member => member < stutter)) == stutter
  })
}

pub spec fn is_irregular(stutter: Int, patterns: [Pattern]) -> Bool {
  every pattern in patterns { not pattern.members.has(stutter) }
}

// The positions of the stutters that are in no pattern.
pub fn find_irregular(patterns: [Pattern], stutters: [Stutter]) -> List<Int> {
  proved require are_patterns(patterns, stutters)
  claim is_ascending(result)
  claim every at: Int {
    result.has(at) == (0 <= at < stutters.size and is_irregular(at, patterns))
  }

  List.filled_by(stutters.size, at => Int(at)).filter(at => find_pattern_with(patterns, at) is none)
}

// The most frequent pattern comes first.
pub fn find_patterns(stutters: [Stutter], rate: Rate) -> List<Pattern> {
  proved require are_in_turn(stutters)
  claim are_patterns(result, stutters)
  claim every at in 1..result.size { result[at - 1].members.size >= result[at].members.size }

  var found = List<Pattern>()
  for at, cause in Cause.all {
    invariant every pattern in found { Int(pattern.cause) < at }

    found.append(patterns_of(cause, stutters, rate))
  }

  found.sorted_by(pattern => -pattern.members.size)
}

fn patterns_of(cause: Cause, stutters: [Stutter], rate: Rate) -> List<Pattern> {
  proved require are_in_turn(stutters)
  claim are_patterns(result, stutters) and every pattern in result { pattern.cause == cause }

  (positions, times) = events_of(cause, stutters, rate)
  precision = rate.interval() + 1
  runs = rhythm.find_runs(times, precision)
  var patterns = List<Pattern>()
  for run_at, run in runs {
    invariant are_patterns(patterns, stutters)
      and every pattern in patterns { pattern.cause == cause }
    invariant every pattern in patterns {
      every later in run_at..runs.size {
        every member in runs[later].members { not pattern.members.has(positions[member]) }
      }
    }

    members = run.members.map(member => positions[member])
    prove are_five_or_more(members, stutters.size)
    prove every pattern in patterns { are_disjoint(pattern.members, members) }
    slack = rhythm.tolerance(run.period, precision)

    // A beat that pauses, as for a loading screen, and then resumes is still one pattern.
    resumed = patterns.find_where(pattern => {
      (pattern.period - run.period).abs() <= slack and pattern.members.all(at => at < members[0])
    })

    if resumed is some(same) {
      patterns[same].members.append(members)
    } else {
      patterns.push(Pattern { cause, period: run.period, members })
    }
  }

  patterns
}

// The positions of the stutters that have a cause, and their times.
fn events_of(cause: Cause, stutters: [Stutter], rate: Rate) -> (List<Int>, List<Int>) {
  proved require are_in_turn(stutters)
  claim is_ascending(result.0) and is_ascending(result.1) and result.0.size == result.1.size
  claim every at in result.0 { 0 <= at < stutters.size and stutters[at].cause == cause }

  positions = List.filled_by(stutters.size, at => Int(at)).filter(at => stutters[at].cause == cause)

  // A stutter is timed by its worst hitch, since smaller ones that happen to lead up to it would
  // put it off the beat. That time is only known to a tick.
  times = positions.map(at => rate.time_of(stutters[at].worst_hitch().first_bad_tick()))
  (positions, times)
}
