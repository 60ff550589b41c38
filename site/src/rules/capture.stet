// Divides a capture's lines into its table's rows and the rest, without reading any time.
import unicode
import ./cells { Malformed, Split }
import ./columns { Columns }
import ./heading { Heading }
import ./units { is_number }

// What someone can pick. It has a `process` only if its application has several.
pub data Program { application: Text, process: Text? = none }

// A blank line or a row of empty cells is nobody's. A row that names no application is anyone's.
// One that's damaged, or has no column of IDs, could be from any of its application's processes.
pub type Owner = nobody | anyone | application(Text) | process(application: Text, id: Text)

// A row takes the lines `from..to`.
pub data Row { from: Size, to: Size, owner: Owner }

// The table ends before the line `end`. `programs` has how many rows each one has.
pub type Capture {
  pub readonly lines: [Str],
  pub readonly top: Heading,
  pub readonly layout: Columns,
  pub readonly rows: List<Row>,
  pub readonly end: Size,
  pub readonly programs: Map<Program, Int>,
}
  claim @top.from <= @top.body() <= @end <= @lines.size
  // Each line between the header and the table's end is in exactly one row.
  claim are_back_to_back(@rows, @top.body(), @end)
  claim @rows.sum(row => written_in(@lines, row)) == written(@lines[@top.body()..@end])
  claim offers_each_process(@programs, @rows)

// Every process is offered, and by its application's name alone only if that has no other.
spec fn offers_each_process(programs: Map<Program, Int>, rows: [Row]) -> Bool {
  every row in rows {
    if row.owner is :process(application, id) {
      if programs.has(Program { application }) {
        every other in rows {
          if other.owner is :process(name, its_id) and name == application { its_id == id }
        }
      } else {
        programs.has(Program { application, process: id })
      }
    }
  }
}

spec fn are_back_to_back(rows: [Row], from: Int, to: Int) -> Bool {
  if rows.is_empty() { return from == to }
  rows[0].from == from
    and rows[rows.size - 1].to == to
    and (every row in rows { from <= row.from < row.to <= to })
    and (every at in 1..rows.size { rows[at].from == rows[at - 1].to })
}

pub fn Capture.new(lines: [Str], top: Heading, layout: Columns) -> Capture {
  require top.from < top.first.to <= lines.size
  claim result.lines == lines and result.top == top and result.layout == layout

  (application, process) = (columns.application(top.header()), columns.process(top.header()))
  var rows = List<Row>(), at = top.body()
  while at < lines.size {
    split = sound_row(lines, at, top, layout) else {
      rows.push(Row { from: at, to: at + 1, owner: :anyone })
      at += 1
      continue
    }

    if top.is_header and split.repeats(top.first.cells) { break }
    owner = owner_of(split, application, process, top.width())
    rows.push(Row { from: at, to: split.to, owner })
    at = split.to
  }

  if application is some(column) {
    known = applications_in(rows)
    for edit row in rows {
      if row.owner == :anyone {
        row.owner = owner_of_damaged(lines, row.from, top, column, known)
      }
    }
  }

  Capture { lines, top, layout, programs: count_programs(rows), rows, end: at }
}

// It's none if the line has a stray quote. Two of those in times could pass for a quoted cell, and
// swallow the rows between them, which may be another program's.
fn sound_row(lines: [Str], from: Size, top: Heading, layout: Columns) -> Split? {
  claim if result is some(split) { from < split.to <= lines.size }

  if lines[from].is_blank() { return Split { cells: [], to: from + 1 } }
  split = cells.split(lines, from, top.separator) catch Malformed(_) { return none }
  holds_a_row = any inner in from + 1..split.to - 1 {
    (cells.split(lines, inner, top.separator).cells.size == top.width()) catch Malformed(_) {
      false
    }
  }

  // With IDs, even the row on the last line matters, since it may be another process's.
  is_suspect = holds_a_row or (split.to > from + 1 and columns.process(top.header()) is not none)
  if is_suspect and not has_only_long_notes(split, top, layout) { none } else { split }
}

// Whether a row of several lines is sound, or at least has its line breaks in cells that aren't
// read.
fn has_only_long_notes(split: Split, top: Heading, layout: Columns) -> Bool {
  if split.cells.size != top.width() { return false }
  if columns.process(top.header()) is some(at) and split.cells[at].has('\n') { return false }
  timed = layout.timed().filter_map(column => column.at)
  if timed.all(at => is_number(split.cells[at])) { return true }

  application = columns.application(top.header())
  split.cells.any(cell => cell.has('\n')) and every at, cell in split.cells {
    not (cell.has('\n') and (timed.has(at) or at == application))
  }
}

fn owner_of(split: Split, application: Size?, process: Size?, width: Size) -> Owner {
  if split.is_empty() { return :nobody }
  if split.cells.size != width { return :anyone }
  name = unicode.trim(split.cells[application else return :anyone])
  :process(name, unicode.trim(split.cells[process else return :application(name)]))
}

// The cells of a damaged row may have shifted, so it goes to any known application that it names.
// Otherwise a frame of the chosen program could be left out as another's.
fn owner_of_damaged(
  lines: [Str],
  from: Size,
  top: Heading,
  column: Size,
  known: Set<Text>,
) -> Owner {
  line = lines[from]
  is_spaced = not (line.has(top.separator) and lines[top.from].has(top.separator))
  parts = if is_spaced { line.words().list() } else { line.split(top.separator).list() }
  names = parts.map(part => "{unicode.trim(part.replace("\"", ""))}")
  in_place = names.get(column)
  if in_place is some(name) and known.has(name) { return :application(name) }

  others = names + (line.split(top.separator).list() + line.split('"').list()).map(part => "{part}")
  if others.first_where(name => not name.is_empty() and known.has(name)) is some(name) {
    return :application(name)
  }

  if in_place is some(name) and names.size > 1 { :application(name) } else { :anyone }
}

fn applications_in(rows: [Row]) -> Set<Text> {
  var names = Set<Text>()
  for row in rows {
    if row.owner is :application(name) | :process(name, _) { names.add(name) }
  }

  names
}

// The applications that have several processes.
fn divided_in(rows: [Row]) -> Set<Text> {
  claim every row in rows {
    every other in rows {
      if (row.owner, other.owner) is (:process(name, id), :process(its_name, its_id)) {
        name != its_name or id == its_id or result.has(name)
      }
    }
  }

  var first_ids = Map<Text, Text>(), divided = Set<Text>()
  for at, row in rows {
    invariant every done in rows[..at] {
      if done.owner is :process(name, id) { first_ids.get(name) == id or divided.has(name) }
    }

    :process(name, id) = row.owner else continue
    if first_ids.get_or_insert(name, id) != id { divided.add(name) }
  }

  divided
}

// It's none unless the row can only be from one program.
fn program_of(owner: Owner, divided: Set<Text>) -> Program? {
  match owner {
    :process(application, id) if divided.has(application) => Program { application, process: id }
    :process(application, _) => Program { application }
    :application(application) if not divided.has(application) => Program { application }
    else => none
  }
}

fn count_programs(rows: [Row]) -> Map<Program, Int> {
  claim offers_each_process(result, rows)

  divided = divided_in(rows)
  var counts = Map<Program, Int>()
  for at, row in rows {
    invariant every done in rows[..at] {
      if program_of(done.owner, divided) is some(program) { counts.has(program) }
    }

    invariant every program, _ in counts {
      (program.process is none) != divided.has(program.application)
    }

    if program_of(row.owner, divided) is some(program) { counts.get_or_insert(program, 0) += 1 }
  }

  counts
}

// Only one of several programs has to be picked.
pub fn Capture.offers_programs(self) -> Bool { @programs.size > 1 }

// What becomes of a row.
pub type Fate = frame | other_program | empty

pub fn Capture.fate_of(self, row: Row, picked: Program?) -> Fate {
  if row.owner == :nobody { return :empty }
  if @offers_programs() and not row.owner.may_be(picked) { :other_program } else { :frame }
}

fn Owner.may_be(self, picked: Program?) -> Bool {
  if self == :anyone { return true }
  program = picked else return false
  match self {
    :application(name) => name == program.application
    :process(name, id) => name == program.application and id == (program.process else id)
    else => false
  }
}

pub fn Capture.kept(self, picked: Program?) -> List<Row> {
  // The picked program loses no row, and gains none that names another application or process.
  claim every row in @rows {
    match row.owner {
      :application(name) => if picked?.application == name { result.has(row) }
      :process(name, id) => if is_picked(picked, name, id) { result.has(row) }
      else => true
    }
  }

  claim every row in result {
    match row.owner {
      :application(name) => if @offers_programs() { picked?.application == name }
      :process(name, id) => if @offers_programs() { is_picked(picked, name, id) }
      else => true
    }
  }

  // Whatever can be opened, its rows never name two processes.
  claim if not @offers_programs() or (picked is some(program) and @programs.has(program)) {
    are_of_one_process(result)
  }

  @rows.filter(row => @fate_of(row, picked) == :frame)
}

pub spec fn are_of_one_process(rows: [Row]) -> Bool {
  every row in rows {
    every other in rows {
      if (row.owner, other.owner) is (:process(_, _), :process(_, _)) { row.owner == other.owner }
    }
  }
}

spec fn is_picked(picked: Program?, application: Text, id: Text) -> Bool {
  picked == Program { application } or picked == Program { application, process: id }
}

// How many lines aren't blank.
pub fn written(lines: [Str]) -> Int { lines.count(line => not line.is_blank()) }
pub fn written_in(lines: [Str], row: Row) -> Int { written(lines[row.from..row.to]) }
