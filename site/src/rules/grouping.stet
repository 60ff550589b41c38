// README.md's definitions of a burst, a stutter and a rough stretch, for the claims in
// stutters.stet. None of this is built, and it shares no constant with the code that it judges.
import ./hitches { Hitch, are_in_order }
import ./rate { Rate }

// How many whole ticks fit in a time.
pub spec fn ticks_in(milliseconds: Int, rate: Rate) -> Int {
  milliseconds * rate.centihertz / 100_000
}

pub spec fn is_among(part: [Hitch], whole: [Hitch]) -> Bool {
  every hitch in part { whole.has(hitch) }
}

pub spec fn is_before(earlier: [Hitch], later: [Hitch]) -> Bool {
  every one in earlier {
    every other in later { one.to_tick < other.first_bad_tick() }
  }
}

pub spec fn are_apart(groups: [List<Hitch>]) -> Bool {
  every later in 0..groups.size {
    every earlier in 0..later { is_before(groups[earlier], groups[later]) }
  }
}

// Each hitch comes after the one before it, by at most `gap_ticks`.
pub spec fn is_run(members: [Hitch], gap_ticks: Int) -> Bool {
  members.size > 0 and are_in_order(members) and every at in 1..members.size {
    members[at].first_bad_tick() - members[at - 1].to_tick <= gap_ticks
  }
}

pub spec fn is_rough(run: [Hitch], found: [Hitch], rate: Rate) -> Bool {
  is_among(run, found)
    and is_run(run, ticks_in(1000, rate))
    and run[run.size - 1].to_tick - run[0].first_bad_tick() > ticks_in(3000, rate)
}

pub spec fn is_in_rough_stretch(hitch: Hitch, found: [Hitch], rate: Rate) -> Bool {
  opaque

  any run: List<Hitch> { run.has(hitch) and is_rough(run, found, rate) }
}

// `members` has each hitch of `found` that comes at most `gap_ticks` after `leader`.
pub spec fn has_followers(members: [Hitch], leader: Hitch, found: [Hitch], gap_ticks: Int) -> Bool {
  every hitch in found {
    if 0 < hitch.first_bad_tick() - leader.to_tick <= gap_ticks { members.has(hitch) }
  }
}

// No hitch of `found` is left out of the run, yet within `gap_ticks` of one that's in it.
pub spec fn is_whole(run: [Hitch], found: [Hitch], gap_ticks: Int) -> Bool {
  every one in found {
    every other in found {
      if 0 < other.first_bad_tick() - one.to_tick <= gap_ticks { run.has(one) == run.has(other) }
    }
  }
}

// The first hitch is a spike, and each of the others comes soon after an earlier spike.
pub spec fn is_led_by_spikes(members: [Hitch], gap_ticks: Int) -> Bool {
  first = members.first() else return false
  first.is_spike and every later in 1..members.size {
    any earlier in 0..later {
      members[earlier].is_spike
        and members[later].first_bad_tick() - members[earlier].to_tick <= gap_ticks
    }
  }
}

// In a rough stretch, a burst is a spike and all that follows its spikes. Elsewhere it's all that
// follows any of its hitches.
pub spec fn is_burst(members: [Hitch], found: [Hitch], rate: Rate) -> Bool {
  opaque

  gap_ticks = ticks_in(200, rate)
  is_run(members, gap_ticks) and every hitch in members {
    if is_in_rough_stretch(hitch, found, rate) {
      is_led_by_spikes(members, gap_ticks)
        and (not hitch.is_spike or has_followers(members, hitch, found, gap_ticks))
    } else {
      has_followers(members, hitch, found, gap_ticks)
    }
  }
}

// The bursts are in order, and have every hitch that isn't judder.
pub spec fn are_bursts(bursts: [List<Hitch>], judder: [Hitch], found: [Hitch], rate: Rate) -> Bool {
  opaque

  is_permutation(bursts.flat_map(members => members) + judder, found)
    and are_apart(bursts)
    and every members in bursts { is_burst(members, found, rate) }
}

// Whether the hitch at a position in a burst begins a new stutter.
pub spec fn is_divided_at(burst: [Hitch], at: Int, rate: Rate) -> Bool {
  opaque

  if not (0 < at < burst.size) { return false }
  hitch = burst[at]
  is_long = burst[burst.size - 1].to_tick - burst[0].first_bad_tick() > ticks_in(3000, rate)
  is_apart = hitch.first_bad_tick() - burst[at - 1].to_tick > ticks_in(50, rate)
  is_larger = any earlier in 0..at {
    burst[earlier].is_spike
      and (every between in earlier + 1..at { not burst[between].is_spike })
      and hitch.to_tick - hitch.from_tick > 2 * (burst[earlier].to_tick - burst[earlier].from_tick)
  }

  is_long and hitch.is_spike and (is_apart or is_larger)
}

// `members` is all of a burst from its start or a division, to the next division or its end.
pub spec fn is_part_of(members: [Hitch], burst: [Hitch], rate: Rate) -> Bool {
  opaque

  any to in 1..=burst.size {
    any from in 0..to {
      members == burst[from..to]
        and (from == 0 or is_divided_at(burst, from, rate))
        and (to == burst.size or is_divided_at(burst, to, rate))
        and every at in from + 1..to { not is_divided_at(burst, at, rate) }
    }
  }
}

proof fn a_short_run_is_not_rough(hitch: Hitch, run: [Hitch], found: [Hitch], rate: Rate) {
  require run.has(hitch) and are_in_order(run) and is_whole(run, found, ticks_in(1000, rate))
  require run[run.size - 1].to_tick - run[0].first_bad_tick() <= ticks_in(3000, rate)
  claim not is_in_rough_stretch(hitch, found, rate)

  prove every other: List<Hitch> {
    if is_rough(other, found, rate) { not other.has(hitch) }
  } by {
    // Another run is either all inside this one or all outside it, and a rough one wouldn't fit.
    prove every at in 0..other.size { run.has(other[at]) == run.has(other[0]) }
  }
}

pub proof fn a_rough_group_is_a_burst(
  members: [Hitch],
  run: List<Hitch>,
  found: [Hitch],
  rate: Rate,
) {
  require is_rough(run, found, rate) and is_whole(run, found, ticks_in(1000, rate))
  require is_among(members, run) and is_run(members, ticks_in(200, rate))
  require is_led_by_spikes(members, ticks_in(200, rate))
  require every hitch in members {
    not hitch.is_spike or has_followers(members, hitch, run, ticks_in(200, rate))
  }

  claim is_burst(members, found, rate)

  prove every hitch in members { is_in_rough_stretch(hitch, found, rate) }
}

pub proof fn a_calm_group_is_a_burst(members: [Hitch], run: [Hitch], found: [Hitch], rate: Rate) {
  require is_among(run, found)
    and is_run(run, ticks_in(1000, rate))
    and is_whole(run, found, ticks_in(1000, rate))
  require run[run.size - 1].to_tick - run[0].first_bad_tick() <= ticks_in(3000, rate)
  require is_among(members, run)
    and is_run(members, ticks_in(200, rate))
    and is_whole(members, run, ticks_in(200, rate))
  claim is_burst(members, found, rate)

  prove every hitch in members { not is_in_rough_stretch(hitch, found, rate) } by {
    a_short_run_is_not_rough(hitch, run, found, rate)
  }
}

pub proof fn a_slice_between_gaps_is_whole(found: [Hitch], from: Int, to: Int, gap_ticks: Int) {
  require are_in_order(found) and 0 <= from < to <= found.size
  require from == 0 or found[from].first_bad_tick() - found[from - 1].to_tick > gap_ticks
  require to == found.size or found[to].first_bad_tick() - found[to - 1].to_tick > gap_ticks
  claim is_whole(found[from..to], found, gap_ticks)
}

// Slips alone can't draw a burst out past three seconds, and so swallow the freezes after it.
pub proof fn a_long_burst_is_led_by_spikes(
  members: List<Hitch>,
  bursts: [List<Hitch>],
  judder: [Hitch],
  found: [Hitch],
  rate: Rate,
) {
  require are_bursts(bursts, judder, found, rate) and bursts.has(members)
  claim members[members.size - 1].to_tick - members[0].first_bad_tick() <= rate.tick_by(3_000_000)
    or is_led_by_spikes(members, rate.tick_by(200_000))

  prove is_among(members, found)

  // A burst that long is a rough stretch in itself.
  if members[members.size - 1].to_tick - members[0].first_bad_tick() > ticks_in(3000, rate) {
    prove is_rough(members, found, rate)
    prove is_in_rough_stretch(members[0], found, rate)
  }
}
