// A stutter is a group of hitches that come so close together that a player feels them as one.
//
// A game that just misses its display's rate hitches all the time, and its slips would join its
// freezes together or outnumber them. So in such a rough stretch only spikes make stutters, and the
// hitches that are left over are judder.
//
// Quick spikes can still keep such a group, or burst, going for ever. So a long burst is divided
// into several stutters, and any other is one.
import ./blame { Cause, cause_of }
import ./display { Display }
import ./grouping {
  are_apart, are_bursts, has_followers, is_among, is_before, is_burst, is_divided_at,
  is_in_rough_stretch, is_led_by_spikes, is_part_of, is_rough, is_run, is_whole, ticks_in,
}
import ./hitches { Hitch, are_in_order, find_hitches, freeze_of }
import ./pace { Pace }
import ./rate { Rate, exact_time, millisecond, second }

const longest_gap = 200 * millisecond

// A rough stretch has no gap over `rough_gap`, and lasts longer than `rough_length`.
const rough_gap = second
const rough_length = 3 * second

// A burst that lasts longer than `longest_undivided` is divided at each spike that comes after a
// gap of over `dividing_gap`, or that freezes for over twice as long as the spike before it.
const longest_undivided = 3 * second
const dividing_gap = 50 * millisecond

// `start` is when it first showed, and `end` is when the screen last caught up. `worst` is the
// position in `hitches` of the one that stands for it, which `cause` and `freeze` describe.
pub data Stutter {
  hitches: List<Hitch>,
  worst: Int,
  cause: Cause,
  freeze: Int,
  start: Int,
  end: Int,
}

pub fn Stutter.worst_hitch(self) -> Hitch { @hitches[@worst] }
pub fn Stutter.repeats(self) -> Int { @hitches.sum(hitch => hitch.repeats()) }
pub fn Stutter.skipped(self) -> Int { @hitches.sum(hitch => hitch.skipped()) }

pub data Found { stutters: List<Stutter>, judder: List<Hitch> }

// The stutters and the judder are `found`, divided up as README.md says.
pub spec fn are_made_of(stutters: [Stutter], judder: [Hitch], found: [Hitch], rate: Rate) -> Bool {
  is_permutation(stutters.flat_map(stutter => stutter.hitches) + judder, found)
    and (every hitch in judder {
      not hitch.is_spike and is_in_rough_stretch(hitch, found, rate)
    })
    and (any bursts: List<List<Hitch>> {
      are_bursts(bursts, judder, found, rate) and every stutter in stutters {
        any burst in bursts { is_part_of(stutter.hitches, burst, rate) }
      }
    })
    and (every stutter in stutters { is_described(stutter, rate) })
    and are_in_turn(stutters)
}

pub spec fn are_in_turn(stutters: [Stutter]) -> Bool {
  every later in 0..stutters.size {
    every earlier in 0..later {
      is_before(stutters[earlier].hitches, stutters[later].hitches)
    }
  }
}

pub fn find_stutters(display: Display, pace: Pace) -> Found {
  claim are_made_of(result.stutters, result.judder, find_hitches(display, pace), display.rate)
  claim every stutter in result.stutters {
    stutter.cause == cause_of(display, pace, stutter.hitches[stutter.worst])
  }

  (bursts, judder) = find_bursts(find_hitches(display, pace), display.rate)
  groups = divide(bursts, display.rate)
  stutters = groups.map(members => describe(display, pace, members))
  proof flat_map_same(stutters, stutter => stutter.hitches, groups, members => members)
  Found { stutters, judder }
}

// Returns the hitches of each stutter.
fn divide(bursts: [List<Hitch>], rate: Rate) -> List<List<Hitch>> {
  proved require are_apart(bursts)
    and every burst in bursts { burst.size > 0 and are_in_order(burst) }

  // No hitch is lost, counted twice or put out of order.
  claim result.flat_map(members => members) == bursts.flat_map(members => members)
  claim are_apart(result)
  claim every members in result {
    any burst in bursts { is_part_of(members, burst, rate) }
  }

  var groups = List<List<Hitch>>()
  for at, burst in bursts {
    invariant groups.flat_map(members => members) == bursts[..at].flat_map(members => members)

    groups.append(parts_of(burst, rate))
  }

  groups
}

fn parts_of(burst: [Hitch], rate: Rate) -> List<List<Hitch>> {
  proved require burst.size > 0 and are_in_order(burst)
  claim result.flat_map(members => members) == burst
  claim are_apart(result)
  claim every members in result {
    is_among(members, burst) and is_part_of(members, burst, rate)
  }

  var parts = List<List<Hitch>>(), from = 0
  for to in 1..=burst.size {
    invariant 0 <= from < to and parts.flat_map(members => members) == burst[..from]
    invariant from == 0 or from == burst.size or is_divided_at(burst, from, rate)
    invariant every at in from + 1..to { at < burst.size and not is_divided_at(burst, at, rate) }

    if to == burst.size or begins_a_part(burst, to, rate) {
      prove is_part_of(burst[from..to], burst, rate)
      parts.push(burst[from..to])
      from = to
    }
  }

  parts
}

fn begins_a_part(burst: [Hitch], at: Int, rate: Rate) -> Bool {
  proved require 0 < at < burst.size
  claim result == is_divided_at(burst, at, rate)

  hitch = burst[at]
  if not hitch.is_spike or length_in_ticks(burst) <= rate.ticks_within(longest_undivided) {
    return false
  }

  if hitch.first_bad_tick() - burst[at - 1].to_tick > rate.ticks_within(dividing_gap) {
    return true
  }

  // Freezes are compared in ticks, since rounding could make just twice as long look like more.
  spike = burst[..at].last_where(earlier => earlier.is_spike) else return false
  hitch.to_tick - hitch.from_tick > 2 * (spike.to_tick - spike.from_tick)
}

// Returns the hitches of each burst, and then the judder.
fn find_bursts(found: [Hitch], rate: Rate) -> (List<List<Hitch>>, List<Hitch>) {
  proved require are_in_order(found)

  // Every hitch is in exactly one burst or is judder, and a spike is never judder.
  claim is_permutation(result.0.flat_map(members => members) + result.1, found)
  claim every hitch in result.1 { not hitch.is_spike }
  claim every members in result.0 { members.size > 0 }

  claim are_apart(result.0) and are_in_order(result.1)
  claim every members in result.0 { is_burst(members, found, rate) }

  // No hitch is played down as judder unless it's in a rough stretch.
  claim every hitch in result.1 { is_in_rough_stretch(hitch, found, rate) }

  gap_ticks = rate.ticks_within(longest_gap)
  var groups = List<List<Hitch>>(), judder = List<Hitch>()
  runs = group(found, rate.ticks_within(rough_gap))
  for at, run in runs {
    invariant is_permutation(
      groups.flat_map(members => members) + judder,
      runs[..at].flat_map(members => members),
    )
    invariant are_apart(groups) and are_in_order(judder)
    invariant every later in at..runs.size {
      is_before(judder, runs[later]) and every members in groups { is_before(members, runs[later]) }
    }

    invariant every members in groups { is_burst(members, found, rate) }
    invariant every hitch in judder { is_in_rough_stretch(hitch, found, rate) }

    if length_in_ticks(run) > rate.ticks_within(rough_length) {
      (spiked, left_over) = group_by_spikes(run, gap_ticks)
      prove is_rough(run, found, rate)
      prove every members in spiked { is_burst(members, found, rate) } by {
        grouping.a_rough_group_is_a_burst(members, run, found, rate)
      }

      groups.append(spiked)
      judder.append(left_over)
    } else {
      calm = group(run, gap_ticks)
      prove every members in calm { is_burst(members, found, rate) } by {
        grouping.a_calm_group_is_a_burst(members, run, found, rate)
      }

      groups.append(calm)
    }
  }

  (groups, judder)
}

fn length_in_ticks(run: [Hitch]) -> Int { run[run.size - 1].to_tick - run[0].first_bad_tick() }

fn group_by_spikes(run: [Hitch], gap_ticks: Int) -> (List<List<Hitch>>, List<Hitch>) {
  proved require are_in_order(run)
  claim is_permutation(result.0.flat_map(members => members) + result.1, run)
  claim every hitch in result.1 { not hitch.is_spike }
  claim every members in result.0 { is_led_by_spikes(members, gap_ticks) }
  claim is_among(result.1, run) and every members in result.0 { is_among(members, run) }
  claim are_apart(result.0) and are_in_order(result.1)
  claim every members in result.0 { is_run(members, gap_ticks) }
  claim every members in result.0 {
    every spike in members {
      if spike.is_spike { has_followers(members, spike, run, gap_ticks) }
    }
  }

  var groups = List<List<Hitch>>(), judder = List<Hitch>(), latest_spike: Hitch? = none
  for at, hitch in run {
    invariant is_permutation(groups.flat_map(members => members) + judder, run[..at])
    invariant every members in groups { is_led_by_spikes(members, gap_ticks) }
    invariant if latest_spike is some(spike) {
      spike.is_spike and groups.size > 0 and groups[groups.size - 1].has(spike)
    }

    invariant is_among(judder, run[..at])
      and every members in groups { is_among(members, run[..at]) }
    invariant are_apart(groups) and are_in_order(judder)
    invariant every members in groups { is_run(members, gap_ticks) }
    invariant every members in groups {
      every spike in members {
        if spike.is_spike { has_followers(members, spike, run[..at], gap_ticks) }
      }
    }

    invariant every position, members in groups {
      every spike in members {
        if spike.is_spike {
          latest_spike is some(latest)
            and spike.to_tick <= latest.to_tick
            and (position == groups.size - 1 or spike.to_tick + gap_ticks < latest.to_tick)
        }
      }
    }

    prove every members in groups { is_before(members, [hitch]) }
    if latest_spike is some(spike) and hitch.first_bad_tick() - spike.to_tick <= gap_ticks {
      groups[groups.size - 1].push(hitch)
    } else if hitch.is_spike {
      groups.push([hitch])
    } else {
      judder.push(hitch)
    }

    if hitch.is_spike { latest_spike = hitch }
  }

  (groups, judder)
}

fn group(found: [Hitch], gap_ticks: Int) -> List<List<Hitch>> {
  // No hitch is lost, counted twice or put out of order.
  claim result.flat_map(members => members) == found
  claim every members in result { members.size > 0 }
  claim if are_in_order(found) {
    every members in result {
      are_in_order(members) and length_in_ticks(members) <= length_in_ticks(found)
    }
  }

  claim every members in result { is_among(members, found) }
  claim if are_in_order(found) {
    are_apart(result) and every members in result {
      is_run(members, gap_ticks) and is_whole(members, found, gap_ticks)
    }
  }

  var groups = List<List<Hitch>>(), from = 0
  for at, hitch in found {
    invariant 0 <= from <= at and groups.flat_map(members => members) == found[..from]
    invariant if 0 < from < found.size {
      found[from].first_bad_tick() - found[from - 1].to_tick > gap_ticks
    }

    invariant if are_in_order(found) {
      every members in groups { is_whole(members, found, gap_ticks) }
    }

    invariant every members in groups { is_among(members, found[..from]) }
    invariant every later in from + 1..min(at + 1, found.size) {
      found[later].first_bad_tick() - found[later - 1].to_tick <= gap_ticks
    }

    is_last = at + 1 == found.size or found[at + 1].first_bad_tick() - hitch.to_tick > gap_ticks
    if is_last {
      prove if are_in_order(found) { is_whole(found[from..at + 1], found, gap_ticks) } by {
        grouping.a_slice_between_gaps_is_whole(found, from, at + 1, gap_ticks)
      }

      groups.push(found[from..at + 1])
      from = at + 1
    }
  }

  groups
}

// A late hitch is worse than one that isn't. After that the longer freeze is, and then the longer
// jump.
spec fn is_worse(one: Hitch, other: Hitch) -> Bool {
  (ticks, other_ticks) = (one.to_tick - one.from_tick, other.to_tick - other.from_tick)
  if one.is_late() != other.is_late() { return one.is_late() }
  if ticks != other_ticks { return ticks > other_ticks }
  one.next - one.held > other.next - other.held
}

// Of hitches that are equally bad, the earliest is the worst.
spec fn is_worst(members: [Hitch], worst: Int) -> Bool {
  0 <= worst < members.size
    and (every at in 0..worst { is_worse(members[worst], members[at]) })
    and (every hitch in members { not is_worse(hitch, members[worst]) })
}

// A stutter lasts from its first hitch to its last, and has its worst one's freeze.
pub spec fn is_described(stutter: Stutter, rate: Rate) -> Bool {
  opaque

  claim if result { 0 <= stutter.worst < stutter.hitches.size }

  members = stutter.hitches
  if not is_worst(members, stutter.worst) { return false }
  (first, worst, last) = (members[0], members[stutter.worst], members[members.size - 1])
  stutter.freeze == exact_time(rate, worst.to_tick - worst.from_tick)
    and stutter.start == exact_time(rate, min(first.due_tick, first.to_tick))
    and stutter.end == exact_time(rate, last.to_tick)
}

fn describe(display: Display, pace: Pace, members: [Hitch]) -> Stutter {
  claim result.hitches == members and is_described(result, display.rate)
  claim result.cause == cause_of(display, pace, members[result.worst])

  // No freeze is hidden behind a shorter one, or put down to bunching.
  claim every hitch in members {
    if hitch.is_late() {
      result.cause != :bunching
        and result.freeze >= exact_time(display.rate, hitch.to_tick - hitch.from_tick)
    }
  }

  var worst = 0
  for at, hitch in members {
    invariant if at == 0 { worst == 0 } else { is_worst(members[..at], worst) }

    if severity(hitch) > severity(members[worst]) { worst = at }
  }

  Stutter {
    hitches: members,
    worst,
    cause: cause_of(display, pace, members[worst]),
    freeze: freeze_of(display, members[worst]),
    start: display.rate.time_of(members[0].first_bad_tick()),
    end: display.rate.time_of(members[members.size - 1].to_tick),
  }
}

fn severity(hitch: Hitch) -> (Bool, Int, Int) {
  (hitch.is_late(), hitch.repeats(), hitch.skipped())
}
