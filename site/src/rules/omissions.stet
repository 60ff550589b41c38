// Counts the lines of a capture that no frame is read from.
import ./capture { Capture, Fate }
import ./programs { Program }
import ./rows { Row, written, written_in }

// How many lines were left out, not counting blank ones.
pub data LeftOut { above: Int = 0, of_others: Int = 0, in_empty_rows: Int = 0, after: Int = 0 }

pub fn count(source: Capture, picked: Program?) -> LeftOut {
  // Every line that isn't blank is the header, or part of a row that's kept, or counted here.
  claim written(source.lines)
    == written(source.lines[source.top.from..source.top.body()])
      + source.kept(picked).sum(row => written_in(source.lines, row))
      + result.above
      + result.of_others
      + result.in_empty_rows
      + result.after

  proof filter_sum(
    source.rows,
    row => source.fate_of(row, picked) == :frame,
    row => written_in(source.lines, row),
  )
  proof each_row_has_one_fate(source, picked, source.rows.size)
  LeftOut {
    above: written(source.lines[..source.top.from]),
    of_others: lines_that_are(source, :other_program, picked),
    in_empty_rows: lines_that_are(source, :empty, picked),
    after: written(source.lines[source.end..]),
  }
}

fn lines_that_are(source: Capture, fate: Fate, picked: Program?) -> Int {
  source.rows.sum(row => if source.fate_of(row, picked) == fate {
    written_in(source.lines, row)
  } else {
    0
  })
}

spec fn lines_among(source: Capture, rows: [Row], fate: Fate, picked: Program?) -> Int {
  rows.sum(row => if source.fate_of(row, picked) == fate {
    written_in(source.lines, row)
  } else {
    0
  })
}

proof fn each_row_has_one_fate(source: Capture, picked: Program?, count: Size) {
  require count <= source.rows.size

  spec rows = source.rows[..count]
  claim rows.sum(row => written_in(source.lines, row))
    == lines_among(source, rows, :frame, picked)
      + lines_among(source, rows, :other_program, picked)
      + lines_among(source, rows, :empty, picked)

  if count > 0 { each_row_has_one_fate(source, picked, count - 1) }
}
