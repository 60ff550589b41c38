// The first frames of a draft as they were read, where a wrong column or unit shows at once.
import fields
import extra/data_table
import ../rules/timings { Parsed, exact_ms }

const shown_frames = 3

data Row { at: Int, start: Text, cpu: Text, gpu: Text }
Row is fields.Fields

live columns = [
  data_table.column("start", "Start", sortable: false, numeric: true),
  data_table.column("cpu", "Processor", sortable: false, numeric: true),
  data_table.column("gpu", "Graphics", sortable: false, numeric: true),
]

fn rows_of(parsed: Parsed) -> List<Row> {
  List.filled_by(min(parsed.recording.frames.size, shown_frames), at => {
    frame = parsed.recording.frames[at]
    Row {
      at,
      start: exact_ms(frame.start),
      cpu: stage_time(frame.cpu, parsed.gaps.cpu.has(at)),
      gpu: stage_time(frame.gpu, parsed.gaps.gpu.has(at)),
    }
  })
}

fn stage_time(time: Int, is_guess: Bool) -> Text {
  if is_guess { "≈ {exact_ms(time)}" } else { exact_ms(time) }
}

pub view FirstFrames(parsed: Parsed) {
  live table = data_table.table(rows_of(parsed), row => "{row.at}", @columns)

  <div id="first-frames">
    <small class="muted">"The first frames as read, in ms"</small>
    <data_table.Table table={@table} label="First frames" cards={false} style.margin-inline="0"/>
  </div>
}
