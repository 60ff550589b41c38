import csv

test "a text is split into the same rows as by csv, or refused just as it is" (picks: List<u8>) {
  pieces: List<Text> = ["5", "a b", ",", ",", "\"", "\"7\"", "\"a,b\"", "\"\"", "\n", "\n", "\r5"]
  text = picks.map(pick => pieces[pick % pieces.size]).join("")
  expected = some(csv.rows(text, ',').map(row => spaced(row))) catch _ { none }

  var rows = List<List<Text>>(), at = 0
  lines = text.lines()
  while at < lines.size {
    row = split(lines, at, ',') catch Malformed(_) {
      expect expected is none
      return
    }

    if not lines[at].is_empty() { rows.push(row.cells) }
    at = row.to
  }

  expect expected == rows
}
