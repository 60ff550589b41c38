// A capture's table, and which of its rows become the picked program's frames.
import ./columns { Columns }
import ./heading { Heading }
import ./programs {
  Program, are_of_one_process, count_programs, may_be_from, offers_each_process, trace_damage,
}
import ./rows { Row, are_back_to_back, find_rows, written, written_in }

// The table ends before the line `end`. `programs` has how many rows each one has.
pub type Capture {
  pub readonly lines: [Str],
  pub readonly top: Heading,
  pub readonly layout: Columns,
  pub readonly rows: List<Row>,
  pub readonly end: Size,
  pub readonly programs: Map<Program, Int>,
}
  claim @top.from <= @top.body() <= @end <= @lines.size
  // Each line between the header and the table's end is in exactly one row.
  claim are_back_to_back(@rows, @top.body(), @end)
  claim @rows.sum(row => written_in(@lines, row)) == written(@lines[@top.body()..@end])
  claim offers_each_process(@programs, @rows)

pub fn Capture.new(lines: [Str], top: Heading, layout: Columns) -> Capture {
  require top.from < top.first.to <= lines.size
  claim result.lines == lines and result.top == top and result.layout == layout

  labels = columns.labels_in(top.header())
  var (rows, end) = find_rows(lines, top, layout, labels)
  if labels is some(found) { trace_damage(edit rows, lines, top, found.application) }
  Capture { lines, top, layout, programs: count_programs(rows), rows, end }
}

// Only one of several programs has to be picked.
pub fn Capture.offers_programs(self) -> Bool { @programs.size > 1 }

// What becomes of a row.
pub type Fate = frame | other_program | empty

pub fn Capture.fate_of(self, row: Row, picked: Program?) -> Fate {
  if row.origin == :empty { return :empty }
  if @offers_programs() and not may_be_from(row.origin, picked) { :other_program } else { :frame }
}

pub fn Capture.kept(self, picked: Program?) -> List<Row> {
  // The picked program loses no row, and gains none that names another application or process.
  claim every row in @rows {
    match row.origin {
      :application(name) | :damaged(some(name)) => if picked?.application == name {
        result.has(row)
      }
      :process(name, id) => if is_picked(picked, name, id) { result.has(row) }
      else => true
    }
  }

  claim every row in result {
    match row.origin {
      :application(name) | :damaged(some(name)) => if @offers_programs() {
        picked?.application == name
      }
      :process(name, id) => if @offers_programs() { is_picked(picked, name, id) }
      else => true
    }
  }

  // Whatever can be opened, its rows never name two processes.
  claim if not @offers_programs() or (picked is some(program) and @programs.has(program)) {
    are_of_one_process(result)
  }

  @rows.filter(row => @fate_of(row, picked) == :frame)
}

spec fn is_picked(picked: Program?, application: Text, id: Text) -> Bool {
  picked == Program { application } or picked == Program { application, process: id }
}
