// How times and rates are written on the page.
import ./rate { Rate, millisecond, second }

const minute = 60 * second

// A length of time, in the unit that suits it.
pub fn length(time: Int) -> Text {
  if 0 < time < 100 { return "{time} µs" }
  if time < second { return "{tenths(time, millisecond)} ms" }
  if time < 100 * second { return "{tenths(time, second)} s" }

  seconds = (time + second / 2) / second
  if seconds % 60 == 0 { "{seconds / 60} min" } else { "{seconds / 60} min {seconds % 60} s" }
}

fn tenths(time: Int, unit: Int) -> Text {
  count = (time * 10 + unit / 2) / unit
  "{count / 10}.{count % 10}"
}

// A moment of the session, as minutes and seconds.
pub fn clock(time: Int) -> Text { "{time / minute}:{(time / second % 60).zero_pad(2)}" }

pub fn exact_clock(time: Int) -> Text { "{clock(time)}.{(time / millisecond % 1000).zero_pad(3)}" }

pub fn rate_number(rate: Rate) -> Text {
  (whole, hundredths) = (rate.centihertz / 100, rate.centihertz % 100)
  if hundredths == 0 { "{whole}" } else { "{whole}.{hundredths.zero_pad(2)}" }
}

// People count frames from 1.
pub fn frame_number(index: Int) -> Text { (index + 1).with_commas() }

pub fn count(amount: Int, noun: Str) -> Text {
  "{amount.with_commas()} {noun}{if amount == 1 { "" } else { "s" }}"
}

pub fn filled_in(times: Int) -> Text {
  "{count(times, "missing time")} {if times == 1 { "was" } else { "were" }} filled in."
}

pub fn backed_up(frames: Int) -> Text {
  (verb, whose) = if frames == 1 { ("is", "the frames'") } else { ("are", "their") }
  "{count(frames, "frame")} {verb} backed up: {whose} times don't fit between their starts, which "
    + "can hide stutters."
}

pub fn listed(parts: [Text]) -> Text {
  if parts.size < 2 { return parts.join("") }
  "{parts[..parts.size - 1].join(", ")} and {parts[parts.size - 1]}"
}

expect listed(["a"]) == "a" and listed(["a", "b", "c"]) == "a, b and c"
expect count(1, "tick") == "1 tick" and count(1200, "tick") == "1,200 ticks"
expect [0, 16, 16_666, 8_340_000].map(length) == ["0.0 ms", "16 µs", "16.7 ms", "8.3 s"]
expect [299_600_000, 125 * second].map(length) == ["5 min", "2 min 5 s"]
expect exact_clock(605_016_666) == "10:05.016"
expect rate_number(Rate { centihertz: 6005 }) == "60.05"
