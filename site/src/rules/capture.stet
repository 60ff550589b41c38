// Divides a capture's lines into its table's rows and the rest, without reading any time.
import unicode
import ./cells { Malformed, Split }
import ./columns { Columns }
import ./heading { Heading }
import ./units { is_number }

// A blank line or a row of empty cells is nobody's. A row that names no program is anyone's.
pub type Owner = nobody | anyone | program(Text)

// A row takes the lines `from..to`.
pub data Row { from: Size, to: Size, owner: Owner }

// The table ends before the line `end`. `programs` has how many rows each one has.
pub type Capture {
  pub readonly lines: [Str],
  pub readonly top: Heading,
  pub readonly layout: Columns,
  pub readonly rows: List<Row>,
  pub readonly end: Size,
  pub readonly programs: Map<Text, Int>,
}
  claim @top.from <= @top.body() <= @end <= @lines.size
  // Each line between the header and the table's end is in exactly one row.
  claim are_back_to_back(@rows, @top.body(), @end)
  claim @rows.sum(row => written_in(@lines, row)) == written(@lines[@top.body()..@end])

spec fn are_back_to_back(rows: [Row], from: Int, to: Int) -> Bool {
  if rows.is_empty() { return from == to }
  rows[0].from == from
    and rows[rows.size - 1].to == to
    and (every row in rows { from <= row.from < row.to <= to })
    and (every at in 1..rows.size { rows[at].from == rows[at - 1].to })
}

pub fn Capture.new(lines: [Str], top: Heading, layout: Columns) -> Capture {
  require top.from < top.first.to <= lines.size
  claim result.lines == lines and result.top == top and result.layout == layout

  application = columns.application(top.header())
  var rows = List<Row>(), at = top.body()
  while at < lines.size {
    split = sound_row(lines, at, top, layout) else {
      rows.push(Row { from: at, to: at + 1, owner: :anyone })
      at += 1
      continue
    }

    if top.is_header and split.repeats(top.first.cells) { break }
    rows.push(Row { from: at, to: split.to, owner: owner_of(split, application, top.width()) })
    at = split.to
  }

  if application is some(column) {
    known = count_programs(rows)
    for edit row in rows {
      if row.owner == :anyone {
        row.owner = owner_of_damaged(lines, row.from, top, column, known)
      }
    }
  }

  Capture { lines, top, layout, programs: count_programs(rows), rows, end: at }
}

// It's none if the line has a stray quote. Two of those in times could pass for a quoted cell, and
// swallow the rows between them, which may be another program's.
fn sound_row(lines: [Str], from: Size, top: Heading, layout: Columns) -> Split? {
  claim if result is some(split) { from < split.to <= lines.size }

  if lines[from].is_blank() { return Split { cells: [], to: from + 1 } }
  split = cells.split(lines, from, top.separator) catch Malformed(_) { return none }
  holds_a_row = any inner in from + 1..split.to - 1 {
    (cells.split(lines, inner, top.separator).cells.size == top.width()) catch Malformed(_) {
      false
    }
  }

  if holds_a_row and not has_only_long_notes(split, top, layout) { none } else { split }
}

// Whether a row of several lines is sound, or at least has its line breaks in cells that aren't
// read.
fn has_only_long_notes(split: Split, top: Heading, layout: Columns) -> Bool {
  if split.cells.size != top.width() { return false }
  timed = layout.timed().filter_map(column => column.at)
  if timed.all(at => is_number(split.cells[at])) { return true }

  application = columns.application(top.header())
  split.cells.any(cell => cell.has('\n')) and every at, cell in split.cells {
    not (cell.has('\n') and (timed.has(at) or at == application))
  }
}

fn owner_of(split: Split, application: Size?, width: Size) -> Owner {
  if split.is_empty() { return :nobody }
  if split.cells.size != width { return :anyone }
  :program(unicode.trim(split.cells[application else return :anyone]))
}

// The cells of a damaged row may have shifted, so it goes to any known program that it names.
// Otherwise a frame of the chosen program could be left out as another's.
fn owner_of_damaged(
  lines: [Str],
  from: Size,
  top: Heading,
  column: Size,
  known: Map<Text, Int>,
) -> Owner {
  line = lines[from]
  is_spaced = not (line.has(top.separator) and lines[top.from].has(top.separator))
  parts = if is_spaced { line.words().list() } else { line.split(top.separator).list() }
  names = parts.map(part => "{unicode.trim(part.replace("\"", ""))}")
  in_place = names.get(column)
  if in_place is some(name) and known.has(name) { return :program(name) }

  others = names + (line.split(top.separator).list() + line.split('"').list()).map(part => "{part}")
  if others.first_where(name => not name.is_empty() and known.has(name)) is some(name) {
    return :program(name)
  }

  if in_place is some(name) and names.size > 1 { :program(name) } else { :anyone }
}

fn count_programs(rows: [Row]) -> Map<Text, Int> {
  var counts = Map<Text, Int>()
  for row in rows {
    if row.owner is :program(name) { counts.get_or_insert(name, 0) += 1 }
  }

  counts
}

// Only one of several programs has to be picked.
pub fn Capture.offers_programs(self) -> Bool { @programs.size > 1 }

// What becomes of a row.
pub type Fate = frame | other_program | empty

pub fn Capture.fate_of(self, row: Row, picked: Str?) -> Fate {
  match row.owner {
    :nobody => :empty
    :program(name) if @offers_programs() and name != picked => :other_program
    else => :frame
  }
}

pub fn Capture.kept(self, picked: Str?) -> List<Row> {
  // The picked program loses no row, and gains none that names another.
  claim every row in @rows {
    if row.owner is :program(name) and name == picked { result.has(row) }
  }

  claim every row in result {
    if row.owner is :program(name) and @offers_programs() { name == picked }
  }

  @rows.filter(row => @fate_of(row, picked) == :frame)
}

// How many lines were left out, not counting blank ones.
pub data LeftOut { above: Int = 0, of_others: Int = 0, in_empty_rows: Int = 0, after: Int = 0 }

pub fn Capture.left_out(self, picked: Str?) -> LeftOut {
  // Every line that isn't blank is the header, or part of a row that's kept, or counted here.
  claim written(@lines)
    == written(@lines[@top.from..@top.body()])
      + @kept(picked).sum(row => written_in(@lines, row))
      + result.above
      + result.of_others
      + result.in_empty_rows
      + result.after

  LeftOut {
    above: written(@lines[..@top.from]),
    of_others: @lines_that_are(:other_program, picked),
    in_empty_rows: @lines_that_are(:empty, picked),
    after: written(@lines[@end..]),
  }
}

fn Capture.lines_that_are(self, fate: Fate, picked: Str?) -> Int {
  @rows.sum(row => if @fate_of(row, picked) == fate { written_in(@lines, row) } else { 0 })
}

fn written_in(lines: [Str], row: Row) -> Int { written(lines[row.from..row.to]) }
fn written(lines: [Str]) -> Int { lines.count(line => not line.is_blank()) }
