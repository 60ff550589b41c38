// Reads a recording from pasted text, which has a row for each frame, and writes one back.
import csv
import ./columns { Columns, Names }
import ./rate { Rate, millisecond, second }
import ./recording { Frame, Micros, Recording }

// This bounds every time, so that no later sum can overflow.
const longest_session = 24 * 3600 * second

pub type Problem =
  | no_frames
  | unknown_columns
  | malformed(line: Int)
  | wrong_count(line: Int, expected: Int, found: Int)
  | not_a_time(line: Int, cell: Text)
  | mixed_marks(point_line: Int, comma_line: Int)
  | starts_too_early(line: Int)
  | starts_too_close
  | too_long(line: Int)

pub fn Problem.message(self) -> Text {
  match self {
    :no_frames => "There are no frames here yet."
    :unknown_columns =>
      "Give each row just two times, or begin with a header that names a cpu and a gpu column."
    :malformed(line) => "Line {line} has a stray quote or line break."
    :wrong_count(line, expected, found) =>
      "Line {line} has {found.with_noun("value", "values")}, but should have {expected}."
    :not_a_time(line, cell) => "Line {line} has “{cell}”, which isn't a time in milliseconds."
    :mixed_marks(point_line, comma_line) => "Line {point_line} has a point in a time, and line {comma_line} has a comma. Use just one for decimals, and neither for thousands."
    :starts_too_early(line) => "Line {line} starts before the frame above it."
    :starts_too_close =>
      "The frames start far closer together than they take. Are the starts in milliseconds?"
    :too_long(line) => "The session passes 24 hours at line {line}. Are the times in milliseconds?"
  }
}

// What decided when each frame began.
pub type Placement = start_column | frame_cap | back_to_back

// `names` is none if there was no header.
pub data Parsed { recording: Recording, placement: Placement, names: Names? }

data Row { line: Int, start: Micros?, cpu: Micros, gpu: Micros }

// The latest lines on which a time had a point or a comma. Either can mark decimals, but in a file
// that has both, one probably marks thousands.
data Marks { point: Int? = none, comma: Int? = none }

// A frame begins at its recorded start. If there's none, it begins as soon as the processor is
// free, or with a `cap`, at the first beat of the game's limiter after that.
pub fn parse(text: Str, cap: Rate? = none) -> Parsed {
  (rows, names) = read_rows(text) catch csv.ParseError(error) { fail Problem.malformed(error.line) }
  recording = lay_out(rows, cap)
  placement: Placement = match (rows[0].start, cap) {
    (some(_), _) => :start_column
    (none, some(_)) => :frame_cap
    (none, none) => :back_to_back
  }

  Parsed { recording, placement, names }
}

fn lay_out(rows: [Row], cap: Rate?) -> Recording {
  // Each row becomes one frame with the times that it gave, and starts count from the first.
  claim if succeeds {
    result.frames.size == rows.size
      and every at, row in rows { has_times_of(result.frames[at], row, rows[0]) }
  }

  claim if succeeds { result.last().finish() <= 86_400_000_000 }

  first = rows.first() else fail Problem.no_frames
  if first.cpu + first.gpu > longest_session { fail Problem.too_long(first.line) }

  var recording = Recording(first.cpu, first.gpu)
  for row in rows[1..] {
    start = if (first.start, row.start) is (some(origin), some(recorded)) {
      recorded - origin
    } else {
      next_start(recording, cap)
    }

    if start < recording.last().start { fail Problem.starts_too_early(row.line) }
    recording.add(start, row.cpu, row.gpu)
    if recording.last().finish() > longest_session { fail Problem.too_long(row.line) }
  }

  // Starts that were given in seconds would pile the frames on top of each other.
  processor_time = rows[..rows.size - 1].sum(row => i128(row.cpu))
  if processor_time > 10 * recording.last().start { fail Problem.starts_too_close }

  recording
}

spec fn has_times_of(frame: Frame, row: Row, first: Row) -> Bool {
  if (first.start, row.start) is (some(origin), some(start)) and frame.start != start - origin {
    return false
  }

  frame.cpu == row.cpu and frame.gpu == row.gpu
}

fn next_start(recording: Recording, cap: Rate?) -> Int {
  limiter = cap else return recording.next_start()
  limiter.time_of(limiter.tick_from(max(recording.next_start(), recording.last().start + 1)))
}

fn read_rows(text: Str) -> (List<Row>, Names?) {
  var reader = csv.reader(text, csv.guess_separator(text))
  var rows = List<Row>(), layout: Columns? = none, names: Names? = none, marks = Marks {}
  while reader.next() {
    cells = cells_of(reader.row)
    if cells.all(cell => cell.is_blank()) { continue }
    if layout is none and columns.from_header(cells) is some(named) {
      layout = named
      names = named.names_in(cells)
      continue
    }

    if layout is none and (cells.size > 2 or cells.all(cell => parse_time(cell) is none)) {
      fail Problem.unknown_columns
    }

    known = layout else columns.unnamed
    rows.push(read_row(cells, known, reader.line, edit marks))
    layout = known
  }

  (rows, names)
}

// A row that has no separator may be split by spaces.
fn cells_of(row: [Text]) -> List<Text> {
  if row is [only] { only.words().list().map(word => "{word}") } else { row }
}

fn read_row(cells: [Text], layout: Columns, line: Int, edit marks: Marks) -> Row {
  if cells.size != layout.count { fail Problem.wrong_count(line, layout.count, cells.size) }
  start = if layout.start is some(at) { some(read_time(cells[at], line, edit marks)) } else { none }
  Row {
    line,
    start,
    cpu: read_time(cells[layout.cpu], line, edit marks),
    gpu: read_time(cells[layout.gpu], line, edit marks),
  }
}

fn read_time(cell: Str, line: Int, edit marks: Marks) -> Micros {
  time = parse_time(cell) else fail Problem.not_a_time(line, cell.trim().first_bytes(24))
  if cell.has('.') { marks.point = line } else if cell.has(',') { marks.comma = line }
  if (marks.point, marks.comma) is (some(point), some(comma)) {
    fail Problem.mixed_marks(point, comma)
  }

  time
}

fn parse_time(cell: Str) -> Micros? {
  milliseconds = try cell.trim().replace(",", ".").to_float()

  // The upper bound leaves room for a start that's counted from 1970.
  if not (0.0 <= milliseconds <= 1.0e14) { return none }
  Micros.of(try (milliseconds * 1000.0).round().to_int())
}

pub fn write(recording: Recording) -> Text {
  var text = "start_ms,cpu_ms,gpu_ms\n"
  for frame in recording.frames {
    text.add("{exact_ms(frame.start)},{exact_ms(frame.cpu)},{exact_ms(frame.gpu)}\n")
  }

  text
}

fn exact_ms(time: Int) -> Text { "{time / millisecond}.{(time % millisecond).zero_pad(3)}" }
