// Reads a recording from pasted text, which has a row for each frame, and writes one back.
import ./capture { Capture }
import ./cells { Malformed }
import ./columns { Column, Columns, Names, Place, Placer }
import ./gaps { Gaps, is_filled_from }
import ./heading { Heading }
import ./omissions { LeftOut }
import ./programs { Program, are_of_one_process }
import ./rate { Rate, millisecond, second }
import ./recording { Frame, Micros, Recording }
import ./rows { Row }
import ./units { Unit }
import ./wording { listed }

// This bounds every time, so that no later sum can overflow.
const longest_session = 24 * 3600 * second

const missing_time = "NA"

pub type Problem =
  | no_frames
  | unknown_columns
  | unknown_program
  | malformed(line: Int)
  | wrong_count(line: Int, expected: Int, found: Int)
  | not_a_time(line: Int, cell: Text, unit: Unit)
  | no_place(line: Int, placer: Placer)
  | too_many_missing(stage: Text, missing: Int, frames: Int)
  | mixed_marks(point_line: Int, comma_line: Int)
  | starts_too_early(line: Int)
  | starts_too_close(placer: Placer, unit: Unit)
  | too_long(line: Int, units: List<Unit>)

pub fn Problem.message(self) -> Text {
  match self {
    :no_frames => "There are no frames here yet."
    :unknown_columns => "Choose the columns that have the times."
    :unknown_program => "These timings are from several programs. Pick one."
    :malformed(line) => "Line {line} has a stray quote or line break."
    :wrong_count(line, expected, found) =>
      "Line {line} has {found.with_noun("value", "values")}, but should have {expected}."
    :not_a_time(line, cell, unit) =>
      "Line {line} has “{cell}”, which isn't a time in {unit.plural}."
    :no_place(line, placer) => "Line {line} has no {placer.noun}, and that can't be filled in."
    :too_many_missing(stage, missing, frames) => "The {stage} time is missing from {missing.with_commas()} of {wording.count(frames, "frame")}. At most a tenth can be filled in."
    :mixed_marks(point_line, comma_line) => "Line {point_line} has a point in a time, and line {comma_line} has a comma. Use just one for decimals, and neither for thousands."
    :starts_too_early(line) => "Line {line} starts before the frame above it."
    :starts_too_close(placer, unit) => "The frames start far closer together than they take. Are the {placer.noun}s in {unit.plural}?"
    :too_long(line, units) => "The session passes 24 hours at line {line}. Are the times in {listed(units.map(unit => "{unit.plural}"))}?"
  }
}

// With no `placer`, the frames keep to the cap if `is_capped`, or else run back to back.
// `overrules_header` is whether the header names a column to place them, and none was read. `names`
// is none if there was no header.
pub data Parsed {
  recording: Recording,
  gaps: Gaps,
  placer: Placer?,
  is_capped: Bool,
  overrules_header: Bool,
  names: Names?,
  left_out: LeftOut,
}

// A row's times. `place` is its start or its frame time, if a column places the frames.
data Times { line: Int, place: Micros?, cpu: Micros?, gpu: Micros? }

// The latest lines on which a time had a point or a comma. Either can mark decimals, but in a file
// that has both, one probably marks thousands.
data Marks { point: Int? = none, comma: Int? = none }

// Reads text by the columns that its names choose.
pub fn parse(text: Str, cap: Rate? = none, program: Program? = none) -> Parsed {
  lines = text.lines()
  top = heading_at(lines, heading.find(lines))
  read(Capture(lines, top, top.columns()), program, cap)
}

pub fn heading_at(lines: [Str], from: Size?) -> Heading {
  heading.read(lines, from else fail Problem.no_frames) catch Malformed(error) {
    fail Problem.malformed(error.line)
  }
}

// A frame begins at its recorded start, or a frame time after the one before. If there's neither,
// it begins as soon as the processor is free, or with a `cap`, at the first beat of the game's
// limiter after that.
pub fn read(source: Capture, program: Program?, cap: Rate?) -> Parsed {
  claim if succeeds { result.recording.frames.size == source.kept(program).size }
  claim if succeeds { result.left_out == omissions.count(source, program) }

  // No time is read from a row that's left out, and nothing opens without a program that's there.
  claim before read_row(_, row, _) { source.kept(program).has(row) }
  claim if succeeds and source.offers_programs() {
    program is some(picked) and source.programs.has(picked)
  }

  // Nor is one read from another process's row.
  claim before read_row(_, _, _) { are_of_one_process(source.kept(program)) }

  (top, layout) = (source.top, source.layout)
  if not layout.are_chosen() { fail Problem.unknown_columns }
  if source.offers_programs() and not (program is some(picked) and source.programs.has(picked)) {
    fail Problem.unknown_program
  }

  var rows = List<Times>(), marks = Marks {}
  for row in source.kept(program) { rows.push(read_row(source, row, edit marks)) }
  Parsed {
    recording: lay_out(rows, layout, cap),
    gaps: Gaps {
      cpu: gaps.in_column(rows.map(row => row.cpu)),
      gpu: gaps.in_column(rows.map(row => row.gpu)),
    },
    placer: layout.place?.placer,
    is_capped: cap is not none,
    overrules_header: layout.place is none and top.columns().place is not none,
    names: if top.is_header { layout.names_in(top.first.cells) } else { none },
    left_out: omissions.count(source, program),
  }
}

fn lay_out(rows: [Times], layout: Columns, cap: Rate?) -> Recording {
  proved require every row in rows { (row.place is none) == (layout.place is none) }

  // Each row becomes one frame with the times that it gave.
  claim if succeeds {
    result.frames.size == rows.size
      and every at, row in rows { has_times_of(result.frames[at], row) }
  }

  claim if succeeds {
    is_filled_from(result.frames.map(frame => frame.cpu), rows.map(row => row.cpu))
      and is_filled_from(result.frames.map(frame => frame.gpu), rows.map(row => row.gpu))
  }

  // Starts count from the first.
  claim if succeeds and layout.place?.placer == :start {
    every at, row in rows {
      (rows[0].place, row.place) is (some(origin), some(start))
        and result.frames[at].start == start - origin
    }
  }

  // A frame time runs from its row's start to the next frame's.
  claim if succeeds and layout.place?.placer == :frame_time {
    every at in 1..rows.size {
      rows[at - 1].place is some(time)
        and result.frames[at].start == result.frames[at - 1].start + time
    }
  }

  claim if succeeds { result.last().finish() <= 86_400_000_000 }

  first = rows.first() else fail Problem.no_frames
  cpu = filled(rows.map(row => row.cpu), "processor")
  gpu = filled(rows.map(row => row.gpu), "graphics")
  if cpu[0] + gpu[0] > longest_session { fail Problem.too_long(first.line, layout.units()) }

  steps = layout.place.map(place => steps_between(rows, place.placer))
  var recording = Recording(cpu[0], gpu[0])
  for at in 1..rows.size {
    invariant recording.frames.map(frame => frame.cpu) == cpu[..at]
    invariant recording.frames.map(frame => frame.gpu) == gpu[..at]

    row = rows[at]
    start = if steps is some(recorded) {
      recording.last().start + recorded[at - 1]
    } else {
      next_start(recording, cap)
    }

    if start < recording.last().start { fail Problem.starts_too_early(row.line) }
    recording.add(start, cpu[at], gpu[at])
    if recording.last().finish() > longest_session {
      fail Problem.too_long(row.line, layout.units())
    }
  }

  // Starts that were read in too small a unit would pile the frames on top of each other.
  processor_time = cpu[..rows.size - 1].sum(time => i128(time))
  if layout.place is some(place) and processor_time > 10 * recording.last().start {
    fail Problem.starts_too_close(place.placer, place.column.unit)
  }

  recording
}

// The time from each frame's start to the next one's.
fn steps_between(rows: [Times], placer: Placer) -> List<Int> {
  places =
    rows.map(row => Int(row.place else panic("a row with no start or frame time is refused")))
  match placer {
    :start => List.filled_by(places.size - 1, at => places[at + 1] - places[at])
    :frame_time => places[..places.size - 1]
  }
}

fn filled(times: [Micros?], stage: Str) -> List<Micros> {
  gaps.fill(times)
    else fail Problem.too_many_missing(stage, times.count(time => time is none), times.size)
}

spec fn has_times_of(frame: Frame, row: Times) -> Bool {
  frame.cpu == (row.cpu else frame.cpu) and frame.gpu == (row.gpu else frame.gpu)
}

fn next_start(recording: Recording, cap: Rate?) -> Int {
  limiter = cap else return recording.next_start()
  limiter.time_of(limiter.tick_from(max(recording.next_start(), recording.last().start + 1)))
}

fn read_row(source: Capture, row: Row, edit marks: Marks) -> Times {
  (layout, line, width) = (source.layout, row.from + 1, source.top.width())
  split = cells.split(source.lines, row.from, source.top.separator) catch Malformed(error) {
    fail Problem.malformed(error.line)
  }

  if split.to != row.to { fail Problem.malformed(line) }
  if split.cells.size != width { fail Problem.wrong_count(line, width, split.cells.size) }
  place = if layout.place is some(Place { placer, column }) {
    some(read_time(split.cells, column, line, edit marks) else fail Problem.no_place(line, placer))
  } else {
    none
  }

  Times {
    line,
    place,
    cpu: read_time(split.cells, layout.cpu, line, edit marks),
    gpu: read_time(split.cells, layout.gpu, line, edit marks),
  }
}

// It's none if the time is missing.
fn read_time(row: [Text], column: Column, line: Int, edit marks: Marks) -> Micros? {
  cell = column.cell_in(row)
  if cell.is_blank() or cell.trim() == missing_time { return none }
  time = column.unit.read(cell)
    else fail Problem.not_a_time(line, cell.trim().first_bytes(24), column.unit)
  if cell.has('.') { marks.point = line } else if cell.has(',') { marks.comma = line }
  if (marks.point, marks.comma) is (some(point), some(comma)) {
    fail Problem.mixed_marks(point, comma)
  }

  time
}

// A time that was filled in is written as missing, so that a guess never passes for a measurement.
pub fn write(recording: Recording, guessed: Gaps = Gaps {}) -> Text {
  var text = "start_ms,cpu_ms,gpu_ms\n"
  for at, frame in recording.frames {
    cpu = if guessed.cpu.has(at) { "{missing_time}" } else { exact_ms(frame.cpu) }
    gpu = if guessed.gpu.has(at) { "{missing_time}" } else { exact_ms(frame.gpu) }
    text.add("{exact_ms(frame.start)},{cpu},{gpu}\n")
  }

  text
}

pub fn exact_ms(time: Int) -> Text { "{time / millisecond}.{(time % millisecond).zero_pad(3)}" }
