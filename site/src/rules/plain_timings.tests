// Timings that opened before captures could be read still give the same frames. The model here is
// the reader as it was then, so it must not be brought up to date, or share code with today's.
import csv
import unicode
import ./recording { Micros, Recording }
import ./timings

type Refused {}

fn earlier_name(cell: Str) -> Text {
  var letters = ""
  for char in cell.lower_ascii().chars {
    is_symbol = char is '%' | '％' or unicode.category(char) == :other_symbol
    if unicode.is_letter(char) or unicode.is_digit(char) or is_symbol { letters.push_char(char) }
  }

  unprefixed = letters.strip_prefix("ms") else letters
  unitless = unprefixed.strip_suffix("inms") else unprefixed.strip_suffix("ms") else unprefixed
  unitless.strip_suffix("time") else unitless
}

fn earlier_position(header: [Text], wanted: Str) -> Int? {
  names = header.map(cell => earlier_name(cell))
  wanted.words().list().filter_map(word => names.find_where(name => name == word)).first()
}

fn earlier_time(cell: Str) -> Micros {
  milliseconds = cell.trim().replace(",", ".").to_float() else fail Refused {}
  if not (0.0 <= milliseconds <= 1.0e14) { fail Refused {} }
  (milliseconds * 1000.0).round().to_int() else fail Refused {}
}

fn earlier_recording(text: Str) -> Recording {
  var rows = csv.rows(text, csv.guess_separator(text))
    .map(row => if row is [only] { only.words().list().map(word => "{word}") } else { row })
    .filter(row => not row.all(cell => cell.is_blank()))
  first = rows.first() else fail Refused {}
  var (cpu, gpu, count) = (0, 1, 2)
  var start: Int? = none
  named = (
    earlier_position(first, "cpubusy cpu processor cpuframe"),
    earlier_position(first, "gpubusy gpu graphics gpuframe"),
  )
  if named is (some(named_cpu), some(named_gpu)) {
    (cpu, gpu, count) = (named_cpu, named_gpu, first.size)
    start = earlier_position(first, "start cpustart framestart")
    _ = rows.remove(0)
  }

  if rows.is_empty() or rows.any(row => row.size != count) { fail Refused {} }
  read = rows.map(row => "{row[cpu]}{row[gpu]}{row[start else cpu]}").join("")
  if read.has('.') and read.has(',') { fail Refused {} }

  var recording = Recording(earlier_time(rows[0][cpu]), earlier_time(rows[0][gpu]))
  origin = earlier_time(rows[0][start else cpu])
  for row in rows[1..] {
    begins = if start is some(at) { earlier_time(row[at]) - origin } else { recording.next_start() }
    if begins < recording.last().start { fail Refused {} }
    recording.add(begins, earlier_time(row[cpu]), earlier_time(row[gpu]))
  }

  processor_time = recording.frames[..rows.size - 1].sum(frame => Int(frame.cpu))
  if processor_time > 10 * recording.last().start { fail Refused {} }
  if recording.last().finish() > 86_400_000_000 { fail Refused {} }
  recording
}

// Returns whether the text opened before.
fn opens_as_before(text: Str) -> Bool {
  earlier = earlier_recording(text) catch _ { return false }
  now = some(timings.parse(text).recording) catch _ { none }
  expect (text, now) == (text, some(earlier))
  true
}

// Each has a header, which may be empty, and the shape of its rows. A bar stands for the separator.
const shapes: List<(Text, Text)> = [
  ("", "T|T"),
  ("cpu|gpu", "T|T"),
  ("#|GPU time (ms)|Processor", "S|T|T"),
  ("Frame (ms)|Time|MsCPUBusy|\"gpu\"", "T|S|T|T"),
  ("start|cpu|gpu|\"a\nnote\"", "S|T|T|N"),
  ("Application|cpu|gpu|note", "game|T|T|N"),
]

const separators: List<Text> = [",", ", ", ";", "\t", " ", "|"]
const fillers: List<Text> = ["", "", "", "", "\n", " \r\n", "||\n", "\"\"\n", "\" \n\"|\n"]
const notes: List<Text> = ["x", "", "NA", "a;b;c", "\"a, b\"", "\"a\n\ncpu|gpu\ngame|1|2|b\n\""]
const times: List<Text> = ["5", "0.5005", "1.0005", "\"7\n\"", " +.5e1", "-0"]

type Picks = List<(u8, u8, u8)> where it.size <= 30

test "timings that opened before give the same frames" (picks: Picks, ending: u8) {
  for (header, shape) in shapes {
    for separator in separators {
      var body = ""
      for at, (filler, time, note) in picks {
        body += fillers[filler % fillers.size]
          + shape
            .replace("S", "{at * 20}")
            .replace("T", times[time % times.size])
            .replace("N", notes[note % notes.size])
        body += ["\n", "\r\n", "\r\r\n"][ending % 3]
      }

      rows = (if ending % 2 == 0 { body } else { body.replace(".", ",") }).replace("|", separator)
      for header_separator in separators {
        top = "{fillers[ending % fillers.size]}{header}\n".replace("|", header_separator)
        _ = opens_as_before(top + rows)
      }
    }
  }
}

test "odd timings that opened before still do" {
  expect opens_as_before(
    each(
      "\u{feff}5,7\r",
      "cpu, gpu\n5,5;7,5\n5,5;7,5",
      "cpu gpu\n5\t7\n5 7",
      "5,5 7\n5;7\n5;7",
      " \ncpu\tgpu\n5,7",
      ";\n5,5 7",
      "# cpu,gpu\n5,7",
      ",,\n,,\n5,7\n,\n5,7",
      "\n".repeat(60) + "gpu,cpu\n5,7",
      ",\n".repeat(60) + "gpu,cpu\n5,7",
      "cpu,gpu,note\n5,7,\"a\ncpu,gpu,note\nb\"\n5,7,c",
      "cpu\tgpu\tnote\n" + "5,7,\"a\nb\nc\nd\ne\nf\ng\"\n".repeat(20),
      "Application,cpu,gpu\n,5,7\n,5,7",
      "start,cpu,gpu\n1800000000000.0004,0.5005,1.0005\n1800000000016.6674,5,7",
    )
  )
}
