// A table of the stutters in the chosen subset, less those that the limit hides.
import fields
import extra/data_table
import ../rules/blame { miss_of }
import ../rules/wording { count, exact_clock, length }
import ../state/navigation
import ../state/selection
import ../state/session
import ./limit_field { LimitField }

data Row {
  at: Int,
  start: Int,
  cause: Text,
  freeze: Int,
  lateness: Int?,
  repeats: Int,
  skipped: Int,
  period: Int?,
}

Row is fields.Fields

live columns = [
  data_table.column("start", "Time", width: 90),
  data_table.column("cause", "Cause", width: 150),
  data_table.column("freeze", "Longest freeze", numeric: true),
  data_table.column("lateness", "Missed by", numeric: true),
  data_table.column("repeats", "Repeats", numeric: true),
  data_table.column("skipped", "Skipped", numeric: true),
  data_table.column("period", "Recurs every", numeric: true),
]

fn row_of(at: Int) -> Row {
  stutter = session.analysis.stutters[at]
  Row {
    at,
    start: stutter.start,
    cause: stutter.cause.label,
    freeze: stutter.freeze,
    lateness: miss_of(session.display, session.pace, stutter.worst_hitch())
      ?.lateness(stutter.cause),
    repeats: stutter.repeats(),
    skipped: stutter.skipped(),
    period: session.analysis.pattern_of(at)
      .map(pattern => session.analysis.patterns[pattern].period),
  }
}

pub view StutterList() {
  live rows = selection.left.map(at => row_of(at))
  live longest = @rows.map(row => row.freeze).max() else 1
  live table =
    data_table.table(@rows, row => "{row.at}", @columns, default_sort: "-freeze", is_paged: false)

  <section aria-label="List of stutters">
    <header>
      <h3 id="listed">{count(@rows.size, "stutter")}</h3>
      if selection.subset != :all {
        <span class="muted">
          if selection.subset == :irregular { "in no pattern" } else { "in this pattern" }
        </span>
        <button class="link" on.click={selection.set_subset(:all)}>"List them all"</button>
      }
      <LimitField/>
    </header>
    <data_table.Table
      table={@table}
      label="Stutters"
      empty={
        if session.hidden_count > 0 {
          "They're all hidden."
        } else {
          "There are none at this refresh rate."
        }
      }
      style.max-height="21rem"
    >
      view cell(row, field) { <Cell row={row} field={field} longest={@longest}/> }
    </data_table.Table>
  </section>
}

view Cell(row: Row, field: Str, longest: Int) {
  cause = session.analysis.stutters.get(row.at)?.cause else return

  match field {
    "start" => {
      <button
        class="plain row-link"
        aria-current={selection.stutter_at == row.at}
        on.click={inspect(row.at)}
      >
        {exact_clock(row.start)}
      </button>
    }
    "cause" => <span class="dotted cause-{cause.name}">{row.cause}</span>
    "freeze" => {
      <span class="freeze cause-{cause.name}">
        <span class="bar" style.width="{100.0 * F64(row.freeze) / F64(longest)}%"></span>
        <span>{length(row.freeze)}</span>
      </span>
    }
    "lateness" => "{row.lateness.map(length) else "–"}"
    "repeats" => "{row.repeats.with_commas()}"
    "skipped" => "{row.skipped.with_commas()}"
    else => "{row.period.map(length) else "–"}"
  }
}

fn inspect(stutter: Int) {
  navigation.go_to(stutter)
  Window.scroll_into_view("inspector")
}
