// Which cells of a pasted row hold which timings.
import unicode

pub data Columns { cpu: Int, gpu: Int, start: Int? = none, count: Int }

// With no header, a row is a processor time and then a graphics time.
pub const unnamed = Columns { cpu: 0, gpu: 1, count: 2 }

// Each list has the most exact name first, since a file may have both "CPU busy" and "CPU time".
const cpu_names: List<Text> = ["cpubusy", "cpu", "processor", "cpuframe"]
const gpu_names: List<Text> = ["gpubusy", "gpu", "graphics", "gpuframe"]
const start_names: List<Text> = ["start", "cpustart", "framestart"]

pub fn from_header(cells: [Text]) -> Columns? {
  names = cells.map(cell => bare_name(cell))
  Columns {
    cpu: try position(names, cpu_names),
    gpu: try position(names, gpu_names),
    start: position(names, start_names),
    count: cells.size,
  }
}

// The columns that are read, as their header spells them.
pub data Names { cpu: Text, gpu: Text, start: Text? }

pub fn Columns.names_in(self, header: [Text]) -> Names {
  Names {
    cpu: header[@cpu].trim(),
    gpu: header[@gpu].trim(),
    start: @start.map(at => "{header[at].trim()}"),
  }
}

fn position(names: [Text], wanted: [Text]) -> Int? {
  for name in wanted {
    if names.find(name) is some(at) { return at }
  }

  none
}

// "CPU time (ms)", "cpu_ms", "CPUInMs" and "MsCPU" all become "cpu", but a load such as "CPU %"
// doesn't.
fn bare_name(cell: Str) -> Text {
  var letters = ""
  for char in cell.lower_ascii().chars {
    if is_significant(char) { letters.push_char(char) }
  }

  unprefixed = letters.strip_prefix("ms") else letters
  unitless = unprefixed.strip_suffix("inms") else unprefixed.strip_suffix("ms") else unprefixed
  unitless.strip_suffix("time") else unitless
}

// The symbols include units, such as ℃.
fn is_significant(char: Char) -> Bool {
  unicode.is_letter(char)
    or unicode.is_digit(char)
    or char is '%' | '％'
    or unicode.category(char) == :other_symbol
}
