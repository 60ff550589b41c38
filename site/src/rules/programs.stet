// Tells apart the programs whose rows share a table.
import unicode
import ./heading { Heading }
import ./rows { Origin, Row }

// What someone can pick. It has a `process` only if its application has several.
pub data Program { application: Text, process: Text? = none }

// Every process is offered, and by its application's name alone only if that has no other.
pub spec fn offers_each_process(programs: Map<Program, Int>, rows: [Row]) -> Bool {
  every row in rows {
    if row.origin is :process(application, id) {
      if programs.has(Program { application }) {
        every other in rows {
          if other.origin is :process(name, its_id) and name == application { its_id == id }
        }
      } else {
        programs.has(Program { application, process: id })
      }
    }
  }
}

pub spec fn are_of_one_process(rows: [Row]) -> Bool {
  every row in rows {
    every other in rows {
      if (row.origin, other.origin) is (:process(_, _), :process(_, _)) {
        row.origin == other.origin
      }
    }
  }
}

// Gives each damaged row its application, if it names one. That has to wait until every row has
// been found, since any sound row may make a name known.
pub fn trace_damage(edit rows: List<Row>, lines: [Str], top: Heading, column: Size) {
  if not rows.any(row => row.origin is :damaged(_)) { return }
  known = applications_in(rows)
  for edit row in rows {
    if row.origin is :damaged(_) {
      row.origin = :damaged(application_of(lines, row.from, top, column, known))
    }
  }
}

// The cells of a damaged row may have shifted, so it goes to any known application that it names.
// Otherwise a frame of the chosen program could be left out as another's.
fn application_of(lines: [Str], from: Size, top: Heading, column: Size, known: Set<Text>) -> Text? {
  line = lines[from]
  is_spaced = not (line.has(top.separator) and lines[top.from].has(top.separator))
  parts = if is_spaced { line.words().list() } else { line.split(top.separator).list() }
  names = parts.map(part => "{unicode.trim(part.replace("\"", ""))}")
  in_place = names.get(column)
  if in_place is some(name) and known.has(name) { return name }

  others = names + (line.split(top.separator).list() + line.split('"').list()).map(part => "{part}")
  if others.first_where(name => not name.is_empty() and known.has(name)) is some(name) {
    return name
  }

  if in_place is some(name) and names.size > 1 { name } else { none }
}

fn applications_in(rows: [Row]) -> Set<Text> {
  var names = Set<Text>()
  for row in rows {
    if row.origin is :application(name) | :process(name, _) { names.add(name) }
  }

  names
}

// The applications that have several processes.
fn divided_in(rows: [Row]) -> Set<Text> {
  claim every row in rows {
    every other in rows {
      if (row.origin, other.origin) is (:process(name, id), :process(its_name, its_id)) {
        name != its_name or id == its_id or result.has(name)
      }
    }
  }

  var first_ids = Map<Text, Text>(), divided = Set<Text>()
  for at, row in rows {
    invariant every done in rows[..at] {
      if done.origin is :process(name, id) { first_ids.get(name) == id or divided.has(name) }
    }

    :process(name, id) = row.origin else continue
    if first_ids.get_or_insert(name, id) != id { divided.add(name) }
  }

  divided
}

// It's none unless the row can only be from one program.
fn program_of(origin: Origin, divided: Set<Text>) -> Program? {
  match origin {
    :process(application, id) if divided.has(application) => Program { application, process: id }
    :process(application, _) => Program { application }
    :application(application) | :damaged(some(application))
      if not divided.has(application) => Program { application }
    else => none
  }
}

// How many rows each program has.
pub fn count_programs(rows: [Row]) -> Map<Program, Int> {
  claim offers_each_process(result, rows)

  divided = divided_in(rows)
  var counts = Map<Program, Int>()
  for at, row in rows {
    invariant every done in rows[..at] {
      if program_of(done.origin, divided) is some(program) { counts.has(program) }
    }

    invariant every program, _ in counts {
      (program.process is none) != divided.has(program.application)
    }

    if program_of(row.origin, divided) is some(program) { counts.get_or_insert(program, 0) += 1 }
  }

  counts
}

// Whether a row may be the picked program's. Any row may be, unless it names another.
pub fn may_be_from(origin: Origin, picked: Program?) -> Bool {
  match origin {
    :empty => false
    :unnamed | :damaged(none) => true

    // A damaged row's ID isn't known, so it may be from any of its application's processes.
    :application(name) | :damaged(some(name)) =>
      picked is some(program) and program.application == name

    // An application with one process is picked by its name alone, whatever that process's ID is.
    :process(name, id) => picked is some(program)
      and program.application == name
      and (program.process is none or program.process == id)
  }
}
