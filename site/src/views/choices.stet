// The choices that say how a capture is read.
import ../rules/capture { Capture }
import ../rules/columns { Column, Columns, Place, Placer }
import ../rules/heading { Heading }
import ../rules/programs { Program }
import ../rules/units { Unit }
import ../rules/wording { count }
import ../state/draft
import ../state/reading

// A browser takes many seconds to list an hour of times that were pasted as one row. So in a table
// that's wider than this, a column is chosen by its number.
const most_listed = 1000

pub view Choices() {
  if draft.text.is_blank() or draft.file_problem is not none { return }

  <FirstLine/>
  if reading.source is some(source) {
    if source.offers_programs() { <Programs programs={source.programs}/> }
    <ColumnPickers top={source.top} layout={source.layout}/>
  }
}

view FirstLine() {
  <label id="first-line">
    "Table begins at line"
    <input
      aria-label="Table begins at line"
      inputmode="numeric"
      placeholder={reading.source.map(source => "{source.top.from + 1}")}
      value={reading.line}
      on.input={reading.set_line(value)}
    />
    if reading.source is some(source) { <small>{first_row(source)}</small> }
  </label>
}

fn first_row(source: Capture) -> Text {
  lead = if source.top.is_header { "The header is" } else { "There's no header. The first row is" }
  "{lead} {source.lines[source.top.from].first_chars(200)}"
}

view ColumnPickers(top: Heading, layout: Columns) {
  <div id="columns">
    <ColumnPicker
      label="Processor"
      top={top}
      column={layout.cpu}
      on.pick={reading.set_layout(Columns { ..layout, cpu: value })}
    />
    <ColumnPicker
      label="Graphics"
      top={top}
      column={layout.gpu}
      on.pick={reading.set_layout(Columns { ..layout, gpu: value })}
    />
    <label>
      "Frames placed by"
      <select
        aria-label="Frames placed by"
        value="{layout.place?.placer.name else "neither"}"
        on.change={reading.set_layout(layout.with_placer(Placer.from_name(value), top.header()))}
      >
        for placer in Placer.all {
          <option value={placer.name}>"A {placer.column_noun}"</option>
        }
        <option value="neither">"Neither"</option>
      </select>
    </label>
    if layout.place is some(place) {
      <ColumnPicker
        label={if place.placer == :start { "Start" } else { "Frame time" }}
        top={top}
        column={place.column}
        on.pick={reading.set_layout(Columns { ..layout, place: Place { ..place, column: value } })}
      />
    }
  </div>
}

view ColumnPicker(label: Str, top: Heading, column: Column, on.pick: Column) {
  fn move(number: Str) {
    at = Size.of((number.trim().to_int() else return).checked_sub(1) else return) else return
    if at < top.width() { on.pick(column.moved_to(at, top.header())) }
  }

  chosen = column.at.map(at => "{at + 1}") else ""

  <div class="picker">
    <label>
      {label}
      if top.width() <= most_listed {
        <select aria-label="{label} column" value={chosen} on.change={move(value)}>
          if column.at is none { <option value="" disabled>"Choose…"</option> }
          for at in 0..top.width() { <option value="{at + 1}">{column_label(top, at)}</option> }
        </select>
      } else {
        <input
          aria-label="{label} column"
          inputmode="numeric"
          placeholder="1 to {top.width()}"
          value={chosen}
          on.change={move(value)}
        />
      }
    </label>
    <select
      aria-label="{label} unit"
      value={column.unit}
      on.change={on.pick(Column { ..column, unit: value })}
    >
      for unit in Unit.all { <option value={unit.name}>{unit.symbol}</option> }
    </select>
  </div>
}

// With no header, a column's first value helps to tell it from the others.
fn column_label(top: Heading, at: Size) -> Text {
  cell = (top.first.cells.get(at) else "").trim().first_chars(60)
  if cell.is_blank() { return "Column {at + 1}" }
  if top.is_header { cell } else { "Column {at + 1} ({cell})" }
}

fn program_label(program: Program) -> Text {
  name = if program.application.is_empty() { "No name" } else { program.application }
  id = program.process else return name
  "{name} ({if id.is_empty() { "no ID" } else { id }})"
}

view Programs(programs: Map<Program, Int>) {
  <fieldset>
    <legend>"Program"</legend>
    <div id="programs">
      for program, rows in programs key program row_height 28 {
        <label>
          <input
            type="radio"
            name="program"
            checked={reading.program == program}
            on.change={reading.set_program(program)}
          />
          "{program_label(program)}, {count(rows, "row")}"
        </label>
      }
    </div>
  </fieldset>
}
