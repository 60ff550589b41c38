// Finds the line at which a capture's table begins, and how that table is written.
import csv { Separator }
import ./cells { Malformed, Split }
import ./columns { Columns, names_both_stages }
import ./units { is_number }

const searched_lines = 50

// This is as many as csv guesses a separator from.
const sampled_rows = 20

const separators: List<Separator> = [',', ';', '\t', '|']
const between_numbers = ascii_set(",;\t| \"")

// The table's first row, which begins at the line `from`.
pub data Heading { from: Size, first: Split, separator: Separator, is_header: Bool }

// The line at which the rows of timings begin.
pub fn Heading.body(self) -> Size {
  if @is_header { @first.to } else { @from }
}

// How many cells each row has. With no header, that's at least a time for each stage.
pub fn Heading.width(self) -> Size {
  if @is_header { @first.cells.size } else { max(@first.cells.size, 2) }
}

// The names of the columns, if they have any.
pub fn Heading.header(self) -> [Text] {
  if @is_header { @first.cells } else { [] }
}

// The columns that are read until someone chooses others.
pub fn Heading.columns(self) -> Columns {
  if not @is_header and @width() == 2 { columns.unnamed } else { columns.from_header(@header()) }
}

// The line at which the table begins, unless someone picks another.
pub fn find(lines: [Str]) -> Size? {
  for at in first_lines(lines) {
    if names_columns(lines, at) { return at }
  }

  var at = try first_row_from(lines, 0)
  while lines[at].trim_start().starts_with("#") { at = try first_row_from(lines, at + 1) }
  at
}

// The lines that are searched for a header.
fn first_lines(lines: [Str]) -> List<Size> {
  var found = List<Size>()
  for at, line in lines {
    if found.size == searched_lines { break }
    if not line.is_blank() { found.push(at) }
  }

  found
}

// No table begins at a blank line or a row of empty cells, whatever separates those.
pub fn first_row_from(lines: [Str], from: Size) -> Size? {
  claim if result is some(at) { from <= at < lines.size }

  var at = from
  while at < lines.size {
    if lines[at].is_blank() {
      at += 1
      continue
    }

    empty = splits(lines, at, separators).first_where(split => split.is_empty()) else return at
    at = empty.to
  }

  none
}

pub fn read(lines: [Str], from: Size) -> Heading {
  require from < lines.size
  claim if succeeds { result.from == from < result.first.to <= lines.size }

  separator = separator_at(lines, from)
  first = cells.split(lines, from, separator)
  is_header = names_both_stages(first.cells) or not first.cells.any(cell => is_number(cell))
  Heading { from, first, separator, is_header }
}

// A sentence that mentions the CPU and the GPU can be split by its spaces too. Its words only name
// columns if a row below has as many cells.
fn names_columns(lines: [Str], at: Size) -> Bool {
  top = read(lines, at) catch Malformed(_) { return false }
  names_both_stages(top.first.cells)
    and (lines[at].has(top.separator)
      or widths(sample(lines, at), top.separator).count(width => width == top.width()) > 1)
}

// The lines of the first rows of a table that begins at `from`, short of any that repeats its
// header.
fn sample(lines: [Str], from: Size) -> [Str] {
  is_header = not lines[from].split_in(between_numbers).any(part => is_number(part))
  var (to, rows) = (cells.row_end(lines, from), 1)
  while to < lines.size and rows < sampled_rows {
    if is_header and lines[to] == lines[from] { break }
    if not lines[to].is_blank() { rows += 1 }
    to = cells.row_end(lines, to)
  }

  lines[from..to]
}

// A header may have been typed above rows that are separated another way. But a guess from the rows
// can be swayed by what some of them hold, so unless it splits them all alike, the first row
// decides.
fn separator_at(lines: [Str], from: Size) -> Separator {
  sampled = sample(lines, from)

  // The guess has always been made from the top of the text, and can turn on empty rows there.
  top = if first_row_from(lines, 0) == from { 0 } else { from }
  guess = csv.guess_separator(lines[top..from + sampled.size].join("\n") + "\n")
  found = widths(sampled, guess)
  is_trusted = found.all(width => width is not none and width == found[0])
  likely = ([guess] + separators).filter(it => sampled[0].has(it) or (is_trusted and it == guess))
  likely.first_where(it => splits(sampled, 0, [it]).any(split => names_both_stages(split.cells)))
    else likely.first()
    else guess
}

// How many cells each row has, or none for a line with a stray quote.
fn widths(lines: [Str], separator: Separator) -> List<Size?> {
  var found = List<Size?>(), at = 0
  while at < lines.size {
    row = cells.split(lines, at, separator) catch Malformed(_) {
      found.push(none)
      at += 1
      continue
    }

    if not row.is_empty() { found.push(row.cells.size) }
    at = row.to
  }

  found
}

// The row at a line, as each of these separators would split it.
fn splits(lines: [Str], at: Size, candidates: [Separator]) -> List<Split> {
  candidates.filter_map(it => some(cells.split(lines, at, it)) catch Malformed(_) { none })
}
