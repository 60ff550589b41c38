// A pattern is a set of stutters that have one cause and recur regularly, as a garbage collector's
// or an autosave's do.
import ./blame { Cause }
import ./rate { Rate }
import ./rhythm
import ./stutters { Stutter }

// `members` are positions in the list of stutters, in order.
pub data Pattern { cause: Cause, period: Int, members: List<Int> }

// The most frequent pattern comes first.
pub fn find_patterns(stutters: [Stutter], rate: Rate) -> List<Pattern> {
  found = Cause.all.flat_map(cause => patterns_of(cause, stutters, rate))
  found.sorted_by(pattern => -pattern.members.size)
}

fn patterns_of(cause: Cause, stutters: [Stutter], rate: Rate) -> List<Pattern> {
  positions = List.filled_by(stutters.size, at => Int(at)).filter(at => stutters[at].cause == cause)

  // A stutter is timed by its worst hitch, since smaller ones that happen to lead up to it would
  // put it off the beat. That time is only known to a tick.
  times = positions.map(at => rate.time_of(stutters[at].worst_hitch().first_bad_tick()))
  precision = rate.interval() + 1
  var patterns = List<Pattern>()
  for run in rhythm.find_runs(times, precision) {
    members = run.members.map(member => positions[member])
    slack = rhythm.tolerance(run.period, precision)

    // A beat that pauses, as for a loading screen, and then resumes is still one pattern.
    resumed = patterns.find_where(pattern => {
      (pattern.period - run.period).abs() <= slack and pattern.members.all(at => at < members[0])
    })

    if resumed is some(same) {
      patterns[same].members.append(members)
    } else {
      patterns.push(Pattern { cause, period: run.period, members })
    }
  }

  patterns
}
