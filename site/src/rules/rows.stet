// Divides a table's lines into rows, and finds the damaged ones, without reading any time.
import csv { Separator }
import unicode
import ./cells { Malformed, Split }
import ./columns { Columns, Labels }
import ./heading { Heading }
import ./units { is_number }

// Which program a row is from, as far as it says.
// - `empty` is a blank line or a row of empty cells.
// - `unnamed`, `application` and `process` are sound rows, and say as much as the table's columns
//   do.
// - `damaged` has a stray quote or the wrong number of cells. It could be any program's, unless
//   it's been traced to an application.
pub type Origin =
  | empty
  | unnamed
  | application(Text)
  | process(application: Text, id: Text)
  | damaged(application: Text?)

// A row takes the lines `from..to`.
pub data Row { from: Size, to: Size, origin: Origin }

// What a table's rows have in common. `timed` has the positions of the cells that times are read
// from.
data Shape { separator: Separator, width: Size, timed: List<Size>, labels: Labels? }

pub spec fn are_back_to_back(rows: [Row], from: Int, to: Int) -> Bool {
  if rows.is_empty() { return from == to }
  rows[0].from == from
    and rows[rows.size - 1].to == to
    and (every row in rows { from <= row.from < row.to <= to })
    and (every at in 1..rows.size { rows[at].from == rows[at - 1].to })
}

// Returns the table's rows, and the line before which it ends.
pub fn find_rows(
  lines: [Str],
  top: Heading,
  layout: Columns,
  labels: Labels?,
) -> (List<Row>, Size) {
  require top.from < top.first.to <= lines.size

  shape = Shape {
    separator: top.separator,
    width: top.width(),
    timed: layout.timed().filter_map(column => column.at),
    labels,
  }

  var rows = List<Row>(), at = top.body()
  while at < lines.size {
    split = split_row(lines, at, shape) else {
      rows.push(Row { from: at, to: at + 1, origin: :damaged(none) })
      at += 1
      continue
    }

    if top.is_header and split.repeats(top.first.cells) { break }
    rows.push(Row { from: at, to: split.to, origin: origin_of(split, shape) })
    at = split.to
  }

  (rows, at)
}

// It's none if the line has a stray quote.
fn split_row(lines: [Str], from: Size, shape: Shape) -> Split? {
  claim if result is some(split) { from < split.to <= lines.size }

  if lines[from].is_blank() { return Split { cells: [], to: from + 1 } }
  split = cells.split(lines, from, shape.separator) catch Malformed(_) { return none }
  if split.to == from + 1 { return split }
  is_stray =
    may_swallow_a_row(lines, from, split.to, shape) and not has_only_long_notes(split, shape)
  if is_stray { none } else { split }
}

// Two stray quotes could pass for a cell of several lines, and swallow the rows between them, which
// may be another program's. With IDs, even the row on the last line matters, since it may be
// another process's.
fn may_swallow_a_row(lines: [Str], from: Size, to: Size, shape: Shape) -> Bool {
  if shape.labels?.process is not none { return true }
  any inner in from + 1..to - 1 {
    (cells.split(lines, inner, shape.separator).cells.size == shape.width) catch Malformed(_) {
      false
    }
  }
}

// Whether a row of several lines is sound, or at least has its line breaks in cells that aren't
// read. An application's name may have one if the times are numbers, but an ID never does.
fn has_only_long_notes(split: Split, shape: Shape) -> Bool {
  if split.cells.size != shape.width { return false }
  if shape.labels?.process is some(at) and split.cells[at].has('\n') { return false }
  if shape.timed.all(at => is_number(split.cells[at])) { return true }

  split.cells.any(cell => cell.has('\n')) and every at, cell in split.cells {
    not (cell.has('\n') and (shape.timed.has(at) or at == shape.labels?.application))
  }
}

fn origin_of(split: Split, shape: Shape) -> Origin {
  if split.is_empty() { return :empty }
  if split.cells.size != shape.width { return :damaged(none) }
  labels = shape.labels else return :unnamed
  name = unicode.trim(split.cells[labels.application])
  :process(name, unicode.trim(split.cells[labels.process else return :application(name)]))
}

// How many lines aren't blank.
pub fn written(lines: [Str]) -> Int { lines.count(line => not line.is_blank()) }
pub fn written_in(lines: [Str], row: Row) -> Int { written(lines[row.from..row.to]) }
