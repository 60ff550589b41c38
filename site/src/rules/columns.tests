import unicode

// Writes a name with a drawn separator before each letter, and some of them in capitals.
fn spelled(name: Str, picks: [u8]) -> Text {
  separators: List<Text> = ["", " ", "_", "-", " ("]
  var text = ""
  for at, char in name.char_list() {
    (pick, letter) = (picks.get(at) else 0, "{char}")
    text.add(separators[pick % 5] + (if pick % 2 == 0 { letter } else { letter.upper_ascii() }))
  }

  text
}

test "each name is understood with its unit, however it's spaced or capitalized" (picks: List<u8>) {
  names = each(
    ["start", "cpu", "gpu"],
    ["cpustart", "cpubusy", "gpubusy"],
    ["framestart", "processor", "graphics"],
    ["msstart", "cpuframe", "gpuframe"],
    ["start", "gamethread", "gpu"],
  )
  endings = [
    ("ms", Unit.milliseconds), ("seconds", Unit.seconds), ("us", Unit.microseconds),
    ("\u{b5}s", Unit.microseconds), ("\u{3bc}s", Unit.microseconds), ("ns", Unit.nanoseconds),
  ].flat_map(((symbol, unit)) => ["", "time", "in", "timein"].map(lead => ("{lead}{symbol}", unit)))
  bare: List<(Text, Unit)> = [("", :milliseconds), ("time", :milliseconds)]
  for (ending, unit) in bare + endings {
    expect from_header(names.map(name => spelled("{name}{ending}", picks))) == Columns {
      place: Place { placer: :start, column: Column { at: 0, unit } },
      cpu: Column { at: 1, unit },
      gpu: Column { at: 2, unit },
    }
  }
}

test "no other name is guessed at" {
  name = each(
    "when",
    "in ms",
    "start in",
    "start min",
    "start in milliseconds",
    "time",
    "time in ms",
    "seconds",
    "frame",
    "frame (ms)",
    "start ms in ms",
    "start min ms",
  )
  expect from_header(["{name}", "cpu", "gpu"])
    == Columns { cpu: Column { at: 1 }, gpu: Column { at: 2 } }
}

test "“time in seconds” is a start in seconds, and “frame time” a frame time" {
  (name, placer, unit) = each(
    ("TimeInSeconds", Placer.start, Unit.seconds),
    ("FrameTime", Placer.frame_time, Unit.milliseconds),
    ("frame_time_us", Placer.frame_time, Unit.microseconds),
  )
  found = from_header(["cpu", "gpu", "{name}"])
  expect found.place == Place { placer, column: Column { at: 2, unit } }
}

test "of two names for one column, the one that's earlier in README.md is read" {
  names = each(
    ["cpu busy", "cpu", "processor", "cpu frame", "game thread"][..],
    ["gpu busy", "gpu", "graphics", "gpu frame"][..],
    ["start", "cpu start", "frame start", "time in seconds", "frame time"][..],
  )
  for at in 1..names.size {
    found = from_header(["{names[at]}", "{names[at - 1]}", "game thread", "gpu frame"])
    expect found.timed().any(column => column.at == 1)
  }
}

test "a letter or a digit of any script makes another name, and no space or dash does" {
  for code in 0..0x20000 {
    extra = Char.of(code) else continue
    found = from_header(["cpu {extra}", "gpu"]).cpu.at
    if unicode.is_letter(extra) or unicode.is_digit(extra) or "%％℃㎲".contains("{extra}") {
      expect (code, found) == (code, none)
    } else if "\u{a0}\u{3000}–—（）“”".contains("{extra}") {
      expect found is not none
    }
  }
}
