// Which cells of a row hold which timings, and in what units.
import unicode
import ./units { Unit }

// `at` is none until a name or a person has chosen the column.
pub data Column { at: Size? = none, unit: Unit = :milliseconds }

// The kinds of column that can place the frames. If a header names both, the first is read.
pub table Placer | noun: Str    | column_noun: Str {
  start          | "start"      | "start column"
  frame_time     | "frame time" | "frame-time column"
}

pub data Place { placer: Placer, column: Column }

// `place` is none if neither kind of column places the frames.
pub data Columns { cpu: Column, gpu: Column, place: Place? = none }

// With no header, a row of two is a processor time and then a graphics time.
pub const unnamed = Columns { cpu: Column { at: 0 }, gpu: Column { at: 1 } }

// The columns that times are read from.
pub fn Columns.timed(self) -> List<Column> {
  if @place is some(place) { [place.column, @cpu, @gpu] } else { [@cpu, @gpu] }
}

pub fn Columns.units(self) -> List<Unit> {
  Unit.all.filter(unit => @timed().any(column => column.unit == unit))
}

pub fn Columns.are_chosen(self) -> Bool { @timed().all(column => column.at is not none) }

// Each list has the most exact name first, since a file may have both "CPU busy" and "CPU time".
const cpu_names: List<Text> = ["cpubusy", "cpu", "processor", "cpuframe", "gamethread"]
const gpu_names: List<Text> = ["gpubusy", "gpu", "graphics", "gpuframe"]
const start_names: List<Text> = ["start", "cpustart", "framestart", "timeinseconds"]
const frame_time_names: List<Text> = ["frametime"]

pub fn from_header(cells: [Text]) -> Columns {
  names = cells.map(cell => letters_of(cell))
  Columns {
    cpu: find(names, cpu_names),
    gpu: find(names, gpu_names),
    place: Placer.all
      .map(placer => find_place(names, placer))
      .first_where(it => it.column.at is not none),
  }
}

fn find_place(names: [Text], placer: Placer) -> Place {
  column = match placer {
    :start => find(names, start_names)
    :frame_time => find(names, frame_time_names)
  }

  Place { placer, column }
}

pub fn Columns.with_placer(self, placer: Placer?, header: [Text]) -> Columns {
  Columns { ..self, place: placer.map(it => find_place(header.map(cell => letters_of(cell)), it)) }
}

// A name that's understood sets the unit too.
pub fn Column.moved_to(self, at: Size, header: [Text]) -> Column {
  known = cpu_names + gpu_names + start_names + frame_time_names
  named = find([letters_of(header.get(at) else "")], known)
  Column { at, unit: if named.at is none { @unit } else { named.unit } }
}

pub fn names_both_stages(cells: [Text]) -> Bool { from_header(cells).are_chosen() }

// The columns that say which program drew a row's frame. IDs tell one application's processes
// apart, so they mean nothing without its column.
pub data Labels { application: Size, process: Size? }

pub fn labels_in(header: [Text]) -> Labels? {
  names = header.map(cell => letters_of(cell))
  Labels {
    application: try names.find_where(name => name == "application"),
    process: names.find_where(name => name == "processid")
      else names.find_where(name => name == "pid"),
  }
}

fn find(names: [Text], wanted: [Text]) -> Column {
  for name in wanted {
    for at, letters in names {
      if unit_if_named(letters, name) is some(unit) { return Column { at, unit } }
    }
  }

  Column {}
}

// "CPU time (ms)", "cpu_us", "CPUInSeconds" and "MsCPU" are all named "cpu", but a load such as
// "CPU %" isn't.
fn unit_if_named(letters: Str, name: Str) -> Unit? {
  ending = (try letters.trim_prefix("ms").strip_prefix(name)).trim_prefix("time")
  if ending.is_empty() {
    return if name == "timeinseconds" { :seconds } else { :milliseconds }
  }

  unit_spelled(ending.trim_prefix("in"))
}

// The micro sign and the Greek letter mu look the same, and they share a capital.
table unit_spelled(letters: Str) -> Unit? {
  "seconds" => :seconds
  "ms"      => :milliseconds
  "us" or "\u{b5}s" or "\u{3bc}s" or "\u{39c}s" => :microseconds
  "ns"      => :nanoseconds
  else      => none
}

fn letters_of(cell: Str) -> Text {
  var letters = ""
  for char in cell.lower_ascii().chars {
    if is_significant(char) { letters.push_char(char) }
  }

  letters
}

// The symbols include units, such as ℃.
fn is_significant(char: Char) -> Bool {
  unicode.is_letter(char)
    or unicode.is_digit(char)
    or char is '%' | '％'
    or unicode.category(char) == :other_symbol
}

// The columns that are read, as their header spells them.
pub data Names { cpu: Text, gpu: Text, place: Text? }

pub fn Columns.names_in(self, header: [Text]) -> Names {
  Names {
    cpu: @cpu.cell_in(header).trim(),
    gpu: @gpu.cell_in(header).trim(),
    place: @place.map(place => "{place.column.cell_in(header).trim()}"),
  }
}

pub fn Column.cell_in(self, cells: [Text]) -> Str {
  cells[@at else panic("nothing is read until the columns are chosen")]
}
