// The units that a capture's times may be in, and how a cell is read as a time.
import decimal
import ./recording { Micros }

// One of a unit is 10 to the `power` microseconds.
pub table Unit | symbol: Str | plural: Str    | power: Int {
  seconds      | "seconds"   | "seconds"      | 6
  milliseconds | "ms"        | "milliseconds" | 3
  microseconds | "µs"        | "microseconds" | 0
  nanoseconds  | "ns"        | "nanoseconds"  | -3
}

// This leaves room for a start that's counted from 1970.
const latest_time = 100_000_000_000_000_000
const most_digits = 18

// Reads a time to the nearest microsecond. A point or a comma marks its decimals.
pub fn Unit.read(self, cell: Str) -> Micros? {
  number = cell.trim().replace(",", ".")
  if self == :milliseconds { read_milliseconds(number) } else { read_exactly(number, @power) }
}

pub fn is_number(cell: Str) -> Bool { decimal.split(cell.trim().replace(",", ".")) is not none }

// A float may round half a microsecond either way. But milliseconds have always been read like
// this, and timings that have been opened before have to give the same frames.
fn read_milliseconds(number: Str) -> Micros? {
  milliseconds = try number.to_float()
  if not (0.0 <= milliseconds <= F64(latest_time / 1000)) { return none }
  Micros.of(try (milliseconds * 1000.0).round().to_int())
}

// A float has too few digits for the nanoseconds since 1970.
fn read_exactly(number: Str, power: Int) -> Micros? {
  written = try decimal.split(number)
  (digits, scale) = written.significant()
  if digits.is_empty() { return 0 }
  whole_digits = digits.size + scale + power
  if written.is_negative or whole_digits > most_digits { return none }

  var time = 0
  for at in 0..whole_digits { time = time * 10 + digit_at(digits, at) }
  if digit_at(digits, whole_digits) >= 5 { time += 1 }
  if time > latest_time { none } else { Micros.of(time) }
}

// There are zeros on either side of a number's significant digits.
fn digit_at(digits: Str, at: Int) -> Int {
  if 0 <= at < digits.size { Int(digits[at] - '0') } else { 0 }
}
