// Which cells of a pasted row hold which timings.

pub data Columns { cpu: Int, gpu: Int, start: Int? = none, count: Int }

// With no header, a row is a processor time and then a graphics time.
pub const unnamed = Columns { cpu: 0, gpu: 1, count: 2 }

// Each list has the most exact name first, since a file may have both "CPU busy" and "CPU time".
const cpu_names: List<Text> = ["cpubusy", "cpu", "processor", "cpuframe"]
const gpu_names: List<Text> = ["gpubusy", "gpu", "graphics", "gpuframe"]
const start_names: List<Text> = ["start", "cpustart", "framestart"]

pub fn from_header(cells: [Text]) -> Columns? {
  names = cells.map(cell => bare_name(cell))
  Columns {
    cpu: try position(names, cpu_names),
    gpu: try position(names, gpu_names),
    start: position(names, start_names),
    count: cells.size,
  }
}

// The columns that are read, as their header spells them.
pub data Names { cpu: Text, gpu: Text, start: Text? }

pub fn Columns.names_in(self, header: [Text]) -> Names {
  Names {
    cpu: header[@cpu].trim(),
    gpu: header[@gpu].trim(),
    start: @start.map(at => "{header[at].trim()}"),
  }
}

fn position(names: [Text], wanted: [Text]) -> Int? {
  for name in wanted {
    if names.find(name) is some(at) { return at }
  }

  none
}

// "CPU time (ms)", "cpu_ms", "CPUInMs" and "MsCPU" all become "cpu", but a load such as "CPU %"
// doesn't.
fn bare_name(cell: Str) -> Text {
  letters =
    cell.lower_ascii().bytes.filter(byte => byte is 'a'..='z' | '0'..='9' | '%').utf8_lossy()
  unprefixed = letters.strip_prefix("ms") else letters
  unitless = unprefixed.strip_suffix("inms") else unprefixed.strip_suffix("ms") else unprefixed
  unitless.strip_suffix("time") else unitless
}
