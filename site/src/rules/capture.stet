// Divides a capture's lines into its table's rows and the rest, without reading any time.
import ./cells { Malformed }
import ./columns { Columns }
import ./heading { Heading }

// A blank line or a row of empty cells is nobody's.
pub type Owner = nobody | anyone

// A row takes the lines `from..to`.
pub data Row { from: Size, to: Size, owner: Owner }

// The table ends before the line `end`.
pub type Capture {
  pub readonly lines: [Str],
  pub readonly top: Heading,
  pub readonly layout: Columns,
  pub readonly rows: List<Row>,
  pub readonly end: Size,
}

pub fn Capture.new(lines: [Str], top: Heading, layout: Columns) -> Capture {
  var rows = List<Row>(), at = top.body()
  while at < lines.size {
    row = row_at(lines, at, top) else break
    rows.push(row)
    at = row.to
  }

  Capture { lines, top, layout, rows, end: at }
}

// It's none if the row repeats the header.
fn row_at(lines: [Str], from: Size, top: Heading) -> Row? {
  split = cells.split(lines, from, top.separator) catch Malformed(_) {
    return Row { from, to: from + 1, owner: if lines[from].is_blank() { :nobody } else { :anyone } }
  }

  if top.is_header and split.repeats(top.first.cells) { return none }
  Row { from, to: split.to, owner: if split.is_empty() { :nobody } else { :anyone } }
}

// The rows that become frames.
pub fn Capture.kept(self) -> List<Row> { @rows.filter(row => row.owner != :nobody) }

// How many lines were left out, not counting blank ones.
pub data LeftOut { above: Int = 0, in_empty_rows: Int = 0, after: Int = 0 }

pub fn Capture.left_out(self) -> LeftOut {
  LeftOut {
    above: written(@lines[..@top.from]),
    in_empty_rows: @rows.filter(row => row.owner == :nobody).sum(row => written(@lines[row.from..row.to])),
    after: written(@lines[@end..]),
  }
}

fn written(lines: [Str]) -> Int { lines.count(line => not line.is_blank()) }
