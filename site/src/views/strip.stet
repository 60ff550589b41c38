// The whole session at a glance, with a row under it for each pattern.
import ../rules/analysis { Group }
import ../rules/blame { Cause }
import ../rules/peaks
import ../rules/wording { length }
import ../state/session
import ./charts { Axis, Bars, Plot, Scale, StutterBars }

const rows_at_first = 4

pub view Strip() {
  var shows_every_row = false
  live size = charts.measure("#strip")
  live bars = peaks.of_frames(session.display, session.whole, @size.columns).on_screen

  plot = Plot { floor: 96.0, height: 80.0, top: peaks.ceiling(@bars, session.usual_hold) }
  count = session.analysis.patterns.size

  <section class="panel" aria-label="The whole session">
    <div class="band">
      <div class="gutter">
        <h3>"The whole session"</h3>
        <small class="muted">"Each bar is the longest that a frame stayed on screen."</small>
        <Legend/>
      </div>
      <svg id="strip" height="114" role="img" aria-label="Time on screen across the session">
        <Bars class="steady" bars={@bars} plot={plot}/>
        <StutterBars
          stutters={session.analysis.stutters}
          span={session.whole}
          columns={@size.columns}
          plot={plot}
        />
        <Scale plot={plot}/>
        <Axis span={session.whole} width={@size.width} y={109.0}/>
      </svg>
    </div>
    for at in 0..(if @shows_every_row { count } else { min(count, rows_at_first) }) {
      <GroupRow group={:pattern(at)} columns={@size.columns}/>
    }
    <GroupRow group={:irregular} columns={@size.columns}/>
    if count > rows_at_first {
      <button class="link more" on.click={@shows_every_row = not @shows_every_row}>
        if @shows_every_row { "Show fewer patterns" } else { "Show all {count} patterns" }
      </button>
    }
  </section>
}

view Legend() {
  <ul class="legend" aria-label="Causes">
    for cause in Cause.all {
      if session.analysis.stutters.any(stutter => stutter.cause == cause) {
        <li class="dotted cause-{cause.name}">{cause.label}</li>
      }
    }
  </ul>
}

view GroupRow(group: Group, columns: Size) {
  live members = session.analysis.members(group).map(at => session.analysis.stutters[at])

  if @members.is_empty() { return }

  // A top of 1 makes every mark as tall as the row.
  plot = Plot { floor: 17.0, height: 12.0, top: 1 }

  <div class="band group">
    <span class="name">
      if group is :pattern(at) and session.analysis.patterns.get(at) is some(pattern) {
        <span class="dotted cause-{pattern.cause.name}">
          <span class="sr-only">"{pattern.cause.label}: "</span>"Every {length(pattern.period)}"
        </span>
      } else {
        <span class="dotted">"Irregular"</span>
      }
      " " <span class="muted">"×{@members.size.with_commas()}"</span>
    </span>
    <svg height="22" aria-hidden="true">
      <StutterBars stutters={@members} span={session.whole} columns={columns} plot={plot}/>
    </svg>
  </div>
}
