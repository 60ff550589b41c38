// Splits one row of a capture into cells. It can begin at any line, so a stray quote in a line
// that's left out spoils nothing after it.
import csv { Separator }
import unicode

// A quoted cell may have line breaks, so a row can take several lines. `to` is the one after it.
pub data Split { cells: List<Text>, to: Size }

// People count lines from 1.
pub data Malformed { line: Int }

pub fn split(lines: [Str], from: Size, separator: Separator) -> Split {
  require from < lines.size
  claim if succeeds { from < result.to <= lines.size }

  if simple_cells(lines[from], separator) is some(found) {
    return Split { cells: spaced(found), to: from + 1 }
  }

  to = row_end(lines, from)
  rows = csv.rows(lines[from..to].join("\n") + "\n", separator) catch error {
    fail Malformed { line: from + error.line }
  }

  Split { cells: spaced(rows.first() else []), to }
}

// Nearly every line can just be cut at its separators, which is much quicker than a csv reader.
fn simple_cells(line: Str, separator: Separator) -> List<Text>? {
  if line.has('\r') { return none }
  if not line.has('"') { return line.split(separator).map(cell => "{cell}") }

  var found = List<Text>()
  for part in line.split(separator) {
    cell = if part.strip_prefix("\"") is some(rest) { try rest.strip_suffix("\"") } else { part }
    if cell.has('"') { return none }
    found.push(cell)
  }

  found
}

// A quote that's left open runs to the next line that could close it, if there is one.
pub fn row_end(lines: [Str], from: Size) -> Size {
  require from < lines.size
  claim from < result <= lines.size

  if not has_odd_quotes(lines[from]) { return from + 1 }
  closing = lines[from + 1..].find_where(line => has_odd_quotes(line)) else return from + 1
  from + closing + 2
}

fn has_odd_quotes(line: Str) -> Bool { line.has('"') and line.count("\"") % 2 == 1 }

// A row that has no separator may be split by spaces.
fn spaced(take cells: List<Text>) -> List<Text> {
  if cells is [only] { only.words().list().map(word => "{word}") } else { cells }
}

pub fn Split.is_empty(self) -> Bool { @cells.all(cell => cell.is_blank()) }

pub fn Split.repeats(self, header: [Text]) -> Bool {
  if @cells.size != header.size { return false }
  for at, cell in @cells {
    if unicode.trim(cell) != unicode.trim(header[at]) { return false }
  }

  true
}
