// The close-up when there are too many frames to draw. Each lane is then a chart of its longest
// times.
import ../rules/peaks
import ../rules/span { Span }
import ../state/selection
import ../state/session
import ./charts { Bars, Plot, Freezes }
import ./lanes { Lane }

const chart_height = 64.0

pub view Skyline(span: Span, columns: Size) {
  found = peaks.of_frames(session.display, span, columns)
  judder = peaks.of_hitches(session.display, session.analysis.judder, span, columns)

  // The lanes share a scale, so that they can be compared.
  top = peaks.ceiling(found.cpu + found.gpu + found.on_screen, session.usual_hold)

  <Bars class="cpu cause-processor" bars={found.cpu} plot={plot_in(:processor, top)}/>
  <Bars class="gpu cause-graphics" bars={found.gpu} plot={plot_in(:graphics, top)}/>
  <Bars class="steady" bars={found.on_screen} plot={plot_in(:screen, top)}/>
  <Bars class="judder" bars={judder} plot={plot_in(:screen, top)}/>
  <Freezes
    freezes={selection.freezes_with_hidden}
    span={span}
    columns={columns}
    plot={plot_in(:screen, top)}
  />
  for lane in Lane.all { <charts.Scale plot={plot_in(lane, top)}/> }
}

fn plot_in(lane: Lane, top: Int) -> Plot {
  Plot { floor: lane.bottom() + 12.0, height: chart_height, top }
}
