import ./omissions { LeftOut }
import ./timings { Problem, parse, write }

fn programs_of(text: Str) -> List<(Text, Int)> {
  lines = text.lines()
  top = timings.heading_at(lines, heading.find(lines))
  Capture(lines, top, top.columns()).programs.map((it, rows) => (it.application, rows))
}

fn named(application: Str) -> Program { Program { application } }

const two_programs = """
  Captured on Friday
  Application,FrameTime,cpu,gpu
  a,20,5,7
  b,100,1,1
  a,30,6,8
  b,100,1,NA
  a,20,5,7
  """

test "a frame time runs to the same program's next frame, and the others' rows are only counted" {
  expect programs_of(two_programs) == [("a", 3), ("b", 2)]
  parsed = parse(two_programs, program: named("a"))
  expect parsed.left_out == LeftOut { above: 1, of_others: 2 } and parsed.gaps.count() == 0
  expect write(parsed.recording).lines()[1..]
    == ["0.000,5.000,7.000", "20.000,6.000,8.000", "50.000,5.000,7.000"]
}

test "one of several programs has to be picked, but an only program doesn't" {
  expect parse(two_programs) fails Problem.unknown_program
  expect parse(two_programs, program: named(each("c", "A", ""))) fails Problem.unknown_program
  expect parse("Application,cpu,gpu\na,5,7\n a ,5,7", program: named("b")).recording.frames.size
    == 2
  expect programs_of("cpu,gpu,APPLICATION\n5,7,a\n5,7,") == [("a", 1), ("", 1)]
  expect programs_of("cpu,gpu,Application ID\n5,7,a\n5,7,b").is_empty()
}

test "a damaged row gets its own program refused, and no other" {
  (header, a, b, damaged) = each(
    ("Application,cpu,gpu", "a,5,7", "b,1,1", "a,5,5,7"),
    ("Application,cpu,gpu", "a,5,7", "b,1,1", "a"),
    ("Application,cpu,gpu", "a,5,7", "b,1,1", "\"a,5,7"),
    ("cpu,gpu,Application", "5,7,a", "1,1,b", "5,5,7,a"),
    ("cpu,gpu,Application", "5,7,a", "1,1,b", "5\",7,\"a\""),
    ("Application cpu gpu", "a 5 7", "b 1 1", "a 5,5 7"),
  )
  text = [header, a, b, damaged, a, b].join("\n")
  expect programs_of(text) == [("a", 3), ("b", 2)]
  expect parse(text, program: named("a")) fails Problem.wrong_count(4, _, _) | Problem.malformed(4)
  expect parse(text, program: named("b")).left_out == LeftOut { of_others: 3 }
}

test "a damaged row that could be anyone's gets every program refused" {
  text = "Application,cpu,gpu\na,5,7\nb,1,1\noops"
  expect parse(text, program: named(each("a", "b"))) fails Problem.wrong_count(4, 3, 1)
}

test "two stray quotes in another program's times swallow no frame" {
  parsed = parse("Application,cpu,gpu\nb,1,\"1\na,5,7\nb,1,1\"\na,6,8", program: named("a"))
  expect parsed.recording.frames.size == 2 and parsed.left_out == LeftOut { of_others: 2 }
}

test "nor do stray quotes that would put a frame in a program's name, or make one cell of three rows" {
  (before, after) = each(("\",b,\",\"", "\",b,\",\""), ("\",b,1 2,1", "1,b,1,\""))
  text = "cpu,Application,start,gpu\n{before}\n5,a,0,7\n{after}\n5,a,20,7"
  expect parse(text, program: named("a")).recording.frames.size == 2
}

test "a row is never read past the lines that it was given" {
  text = "Application,cpu,gpu\n" + "a,5,7\n".repeat(10) + "a,\"\nb,1,1\nb,1\",7"
  expect parse(text, program: named("a")) fails Problem.malformed(12)
}

const odd_times: List<Text> = [
  "1", "1.5", "1,5", "1,250,000", "1;2;3;4", "1\t2", "1|2", "1 2", "oops", "NA", "", "-1", "1e300",
  "9e9", "\"", "\"1", "1\"", "\"1,5\"", "\"1\"2", "1\r2",
]

type Line = mine(u8) | other(u8, u8, u8)
type Lines = List<Line> where it.size <= 40

// Writes a row in a shape whose P, S, C and G stand for these cells, and whose spaces for
// separators.
fn shaped(shape: Str, separator: Str, row: [Str]) -> Text {
  shape.words()
      .map(letter => row["PSCG".find(letter[0]) else panic("no such cell")])
      .join(separator)
    + "\n"
}

test "another program's times never change the chosen program's frames" (drawn: Lines) {
  shape = each("P S C G", "S C G P", "C P S G")
  separator = each(",", ", ", ";", "\t")
  header = shaped(shape, separator, ["Application", each("start", "FrameTime"), "cpu", "gpu"])
  var (mixed, alone) = (copy header, copy header)
  for at, line in drawn + [Line.mine(0)] {
    match line {
      :mine(time) => {
        row = shaped(shape, separator, ["game.exe", "{20 + at * 20}", "{time % 20}.5", "7"])
        mixed += row
        alone += row
      }
      :other(start, cpu, gpu) => {
        times = [start, cpu, gpu].map(pick => odd_times[pick % odd_times.size])
        mixed += shaped(shape, separator, ["dwm.exe", times[0], times[1], times[2]])
      }
    }
  }

  parsed = some(parse(mixed, program: named("game.exe"))) catch _ { none }
  others = drawn.count(line => line is :other(_, _, _))
  expect (mixed, parsed?.recording) == (mixed, some(parse(alone).recording))
  expect parsed?.left_out == LeftOut { of_others: others }
}

// What each program that's offered opens as: its frames' processor times in ms, or none if it's
// refused.
fn openings(text: Str) -> List<List<Int>?> {
  lines = text.lines()
  top = timings.heading_at(lines, heading.find(lines))
  source = Capture(lines, top, top.columns())
  source.programs.keys().map(program => {
    parsed = timings.read(source, program, none) catch _ { return none }
    some(parsed.recording.frames.map(frame => frame.cpu / 1000))
  })
}

// One name looks like the label of another's process.
const applications: List<Text> = ["a", "b", "a (1)", ""]
const process_ids: List<Text> = ["1", "2", "12", ""]

type Pick = Int where 0 <= it <= 3
type Processes = List<(Pick, Pick)> where 1 <= it.size <= 20

// Each row's processor time is its position, which shows where a frame came from.
fn capture_of(drawn: [(Pick, Pick)], shape: Str, id_name: Str) -> Text {
  var text = shaped(shape, ",", ["Application", id_name, "cpu", "gpu"])
  for at, (application, id) in drawn {
    text += shaped(shape, ",", [applications[application], process_ids[id], "{at}", "7"])
  }

  text
}

// The positions of each process's rows, in the order that the processes first appear.
fn rows_by_process(drawn: [(Pick, Pick)]) -> List<List<Int>> {
  var groups = Map<(Pick, Pick), List<Int>>()
  for at, process in drawn { groups.get_or_insert(process, []).push(at) }
  groups.values()
}

test "whatever opens is all of one process's rows, and every process can be opened" (
  drawn: Processes,
) {
  text = capture_of(drawn, each("P S C G", "S C G P"), each("ProcessID", "process id", "PID"))
  expect openings(text) == rows_by_process(drawn).map(rows => some(rows))
}

test "a damaged row gets just its own application's processes refused" (drawn: Processes) {
  // Each of these could have been a frame of any process of the first application.
  damage = each("a,1", "a,1,5,5,7", "a,\"1,5,7", "a,\"1,5,7\na,2\",5,7", "a,1,\"5,7\na,2,5\",7")
  all = [(Pick(0), Pick(0))] + drawn
  expect openings(capture_of(all, "P S C G", "pid") + damage)
    == rows_by_process(all).map(rows => if all[rows[0]].0 == 0 { none } else { some(rows) })
}

test "without both columns, an ID divides nothing" {
  header = each("Process,pid", "Application,Parent process ID", "Application,thread id")
  expect parse("{header},cpu,gpu\na,1,5,7\na,2,5,7").recording.frames.size == 2
}

test "a note of several lines isn't damage, even where there are IDs" {
  text = "Application,pid,cpu,gpu,note\na,1,5,7,\"one\ntwo\"\na,2,6,7,\na,1,8,7,"
  expect openings(text) == [some([5, 8]), some([6])]
}

test "a column named “process id” is read before one named “pid”" {
  expect openings("Application,pid,Process ID,cpu,gpu\na,1,1,5,7\na,1,2,6,7")
    == [some([5]), some([6])]
}
