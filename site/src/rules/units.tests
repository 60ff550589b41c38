import decimal

test "a time is rounded to the nearest microsecond, in any unit" (below: u32, is_from_1970: Bool) {
  nanoseconds = Int(below) + (if is_from_1970 { 1_799_400_000_000_000_000 } else { 0 })
  nearest = (nanoseconds + 500) / 1000
  expect Unit.nanoseconds.read("{nanoseconds}") == nearest
  expect Unit.microseconds.read(decimal.text(nanoseconds, 3)) == nearest
  expect Unit.seconds.read(decimal.text(nanoseconds, 9).replace(".", ",")) == nearest
  expect Unit.seconds.read(" {nanoseconds}e-9 ") == nearest
  expect Unit.milliseconds.read(decimal.text(nearest, 3)) == nearest
  if below % 1000 != 500 {
    expect Unit.milliseconds.read(decimal.text(below, 6)) == (Int(below) + 500) / 1000
  }
}

test "a time may be as small or as large in any unit" {
  unit = each(Unit.seconds, Unit.milliseconds, Unit.microseconds, Unit.nanoseconds)
  expect ["0", "-0", "0e999", "1e-999"].all(cell => unit.read(cell) == 0)
  expect unit.read("1e{17 - unit.power}") == 100_000_000_000_000_000
  expect unit.read("1.00001e{17 - unit.power}") is none
  expect ["", "-1", "-1e-9", "NaN", "1e300", "1e99999999999999999999", "1.2,3", "5 ms"].all(
    cell => unit.read(cell) is none
  )
}
