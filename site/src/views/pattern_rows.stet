// A row of marks for each pattern, and one for the stutters that follow none. Each marks only the
// stutters that are left.
import ../rules/analysis { Subset }
import ../rules/peaks { freezes_of }
import ../rules/wording { length }
import ../state/navigation
import ../state/selection
import ../state/session
import ./charts { Plot, Freezes }

const rows_at_first = 4

// A top of 1 makes every mark as tall as the next.
const marks = Plot { floor: 18.0, height: 12.0, top: 1 }

pub view PatternRows(columns: Size) {
  var shows_all = false
  live patterns_left = session.analysis.patterns_left(session.limit)

  count = @patterns_left.size

  for at in @patterns_left[..(if @shows_all { count } else { min(count, rows_at_first) })] {
    <Row subset={:pattern(at)} columns={columns}/>
  }
  <Row subset={:irregular} columns={columns}/>
  if count > rows_at_first {
    <button class="link" on.click={@shows_all = not @shows_all}>
      if @shows_all { "Show fewer patterns" } else { "Show all {count} patterns" }
    </button>
  }
}

view Row(subset: Subset, columns: Size) {
  live left = session.left_in(subset)
  live count_with_hidden = session.analysis.with_hidden(subset).size
  live worst_hitches_left = @left.map(at => session.analysis.stutters[at].worst_hitch())
  live freezes_left = freezes_of(session.display, session.pace, @worst_hitches_left)

  if @left.is_empty() { return }

  <div class="band group" class.dimmed={selection.subset != :all and selection.subset != subset}>
    <button
      class="plain"
      aria-pressed={selection.subset == subset}
      on.click={navigation.toggle_subset(subset)}
    >
      if subset is :pattern(at) and session.analysis.patterns.get(at) is some(pattern) {
        <span class="dotted cause-{pattern.cause.name}">
          <span class="sr-only">"{pattern.cause.label}: "</span>
          "Every {length(pattern.period)}"
        </span>
      } else {
        <span class="dotted">"Irregular"</span>
      }
      " "
      <span class="muted">
        "×{@left.size.with_commas()}"
        if @left.size < @count_with_hidden { " of {@count_with_hidden.with_commas()}" }
      </span>
    </button>
    <svg
      height="24"
      aria-hidden="true"
      on.pointerup={
        if event.button == 0 {
          _ = navigation.pick(subset, session.limit, session.whole, event)
        }
      }
    >
      <Freezes freezes={@freezes_left} span={session.whole} columns={columns} plot={marks}/>
    </svg>
  </div>
}
