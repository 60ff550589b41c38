import unicode

// Writes a name with a drawn separator before each letter, and some of them in capitals.
fn spelled(name: Str, picks: [u8]) -> Text {
  separators: List<Text> = ["", " ", "_", "-", " ("]
  var text = ""
  for at in 0..name.size {
    (pick, letter) = (picks.get(at) else 0, "{Char(name[at])}")
    text.add(separators[pick % 5] + (if pick % 2 == 0 { letter } else { letter.upper_ascii() }))
  }

  text
}

test "each name is understood with its unit, however it's spaced or capitalized" (picks: List<u8>) {
  names = each(
    ["start", "cpu", "gpu"],
    ["cpustart", "cpubusy", "gpubusy"],
    ["framestart", "processor", "graphics"],
    ["msstart", "cpuframe", "gpuframe"],
  )
  ending = each("", "time", "ms", "timems", "inms", "timeinms")
  expect from_header(names.map(name => spelled("{name}{ending}", picks)))
    == Columns { start: 0, cpu: 1, gpu: 2, count: 3 }
}

test "no other name is guessed at" {
  name = each(
    "when",
    "in ms",
    "start in",
    "start min",
    "StartTimeInSeconds",
    "start in us",
    "start ms in ms",
    "start min ms",
  )
  expect from_header(["{name}", "cpu", "gpu"]) == Columns { cpu: 1, gpu: 2, count: 3 }
}

test "of two names for one column, the one that's earlier in README.md is read" {
  names = each(
    ["cpu busy", "cpu", "processor", "cpu frame"][..],
    ["gpu busy", "gpu", "graphics", "gpu frame"][..],
    ["start", "cpu start", "frame start"][..],
  )
  for at in 1..names.size {
    found = from_header(["{names[at]}", "{names[at - 1]}", "cpu frame", "gpu frame"])
      else panic("both stages are named")
    expect found.cpu == 1 or found.gpu == 1 or found.start == 1
  }
}

test "a letter or a digit of any script makes another name, and no space or dash does" {
  for code in 0..0x20000 {
    extra = Char.of(code) else continue
    found = from_header(["cpu {extra}", "gpu"])
    if unicode.is_letter(extra) or unicode.is_digit(extra) or "%％℃㎲".contains("{extra}") {
      expect (code, found) == (code, none)
    } else if "\u{a0}\u{3000}–—（）“”".contains("{extra}") {
      expect found is not none
    }
  }
}
