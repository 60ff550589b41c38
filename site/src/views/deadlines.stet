// Marks the deadlines that the chosen hitch's late frame missed, and how far past them it ran.
import ../rules/blame { Cause }
import ../rules/wording { length }
import ../state/selection
import ../state/session
import ./lanes { Lane, Ruler, text_width }

pub view Deadlines(ruler: Ruler) {
  chosen = selection.chosen else return
  miss = chosen.miss else return
  late = session.display.recording.frames[chosen.hitch.held + 1]

  // The start and the processor share a lane, so only the one that's more to blame is marked.
  if miss.late_start > miss.processor {
    <Overrun
      cause={:late_start}
      lane={:processor}
      due={late.start - miss.late_start}
      done={late.start}
      is_blamed={true}
      ruler={ruler}
    />
  } else if miss.processor > 0 {
    <Overrun
      cause={:processor}
      lane={:processor}
      due={miss.cpu_deadline}
      done={late.cpu_end()}
      is_blamed={true}
      ruler={ruler}
    />
  }
  <Overrun
    cause={:graphics}
    lane={:graphics}
    due={miss.deadline}
    done={late.finish()}
    is_blamed={miss.graphics > 0}
    ruler={ruler}
  />
}

view Overrun(cause: Cause, lane: Lane, due: Int, done: Int, is_blamed: Bool, ruler: Ruler) {
  (left, width) = ruler.clip(due, done)

  if width <= 0.0 { return }

  label = if cause == :late_start {
    "started {length(done - due)} late"
  } else if is_blamed {
    "{length(done - due)} past its deadline"
  } else {
    "kept waiting, so {length(done - due)} late"
  }

  half = text_width(label) / 2.0
  y = lane.top - 7.0

  <g class="overrun cause-{cause.name}" class.blamed={is_blamed}>
    <rect x={left} y={lane.top} width={width} height={lanes.bar_height}/>
    <line class="due" x1={ruler.x(due)} x2={ruler.x(due)} y1={y - 4.0} y2={lane.bottom() + 5.0}/>
    <path d="M{ruler.x(due)} {y}H{ruler.x(done)}v5"/>
    <text x={min(max(left + width / 2.0, half), ruler.width - half)} y={y - 7.0}>{label}</text>
  </g>
}
