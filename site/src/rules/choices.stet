// Remembers what someone chose for a table, for the next text that has the same header.
import unicode
import ./columns { Columns }
import ./heading { Heading }
import ./programs { Program }

pub data Choices { layout: Columns, program: Program? = none }

// A table is known by its first row, even if that's no header.
data Key { cells: List<Text>, is_header: Bool }

// A line that was picked for a table to begin at.
data Pick { at: Size, line: Text, is_header: Bool }

pub type Memory { choices: Map<Key, Choices> = Map(), picks: List<Pick> = [] }

pub fn Memory.new() -> Memory { Memory {} }

fn key_of(top: Heading) -> Key {
  Key { cells: top.first.cells.map(cell => "{unicode.trim(cell)}"), is_header: top.is_header }
}

pub fn Memory.choices_for(self, top: Heading) -> Choices {
  @choices.get(key_of(top)) else Choices { layout: top.columns() }
}

pub fn Memory.keep_choices(edit self, top: Heading, chosen: Choices) {
  @choices[key_of(top)] = chosen
}

// The line that was picked for text like this. A header is found wherever it has moved to.
pub fn Memory.line_for(self, lines: [Str]) -> Size? {
  for pick in reverse @picks {
    if lines.get(pick.at)?.trim() == pick.line { return pick.at }
    if pick.is_header and lines.find_where(line => line.trim() == pick.line) is some(at) {
      return at
    }
  }

  none
}

pub fn Memory.keep_line(edit self, lines: [Str], top: Heading) {
  @picks.push(Pick { at: top.from, line: lines[top.from].trim(), is_header: top.is_header })
}

pub fn Memory.forget_line(edit self, line: Str) { @picks.retain(pick => pick.line != line.trim()) }

// Without a header, nothing says that other text has the same columns.
pub fn Memory.forget_headless(edit self) {
  @choices.retain((key, _) => key.is_header)
  @picks.retain(pick => pick.is_header)
}
