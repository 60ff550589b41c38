// The parts that the strip and the close-up share.
import page
import ../rules/axis
import ../rules/blame { Cause }
import ../rules/peaks { Freeze }
import ../rules/span { Span }

// Follows the width of an element, so that a drawing's units are pixels and its text stays sharp.
pub helper measure(selector: Str) {
  pub var width = 800.0

  // A chart has a bar for every two pixels.
  pub live columns = Size((@width / 2.0).to_int_clamped(1, 2000))

  task follow {
    await page.watch_rect(selector, rect => if rect is some(box) { @width = max(box.width, 1.0) })
  }
}

// A bar chart that's `height` tall, stands on `floor` and is cut off at the value `top`.
pub data Plot { floor: F64, height: F64, top: Int }

pub view Bars(bars: [Int], plot: Plot, ...path) {
  <svg
    y={plot.floor - plot.height}
    height={plot.height}
    viewBox="0 {-plot.top} {bars.size} {plot.top}"
    preserveAspectRatio="none"
  >
    <path d={outline(bars, plot.top)} .../>
  </svg>
}

// Neighbors of the same height are drawn as one bar.
fn outline(bars: [Int], top: Int) -> Text {
  var path = "", from = 0
  for at, bar in bars {
    if bars.get(at + 1) == bar { continue }
    if bar > 0 { path.add("M{from} 0V-{min(bar, top)}H{at + 1}V0") }
    from = at + 1
  }

  path
}

expect outline([5, 5, 0, 30], 20) == "M0 0V-5H2V0M3 0V-20H4V0"

pub view Freezes(freezes: [Freeze], span: Span, columns: Size, plot: Plot) {
  for cause in Cause.all.reversed() {
    <Bars
      class="cause-{cause.name}"
      bars={peaks.of_freezes(freezes, cause, span, columns)}
      plot={plot}
    />
  }
}

pub view Scale(plot: Plot) {
  y = plot.floor - plot.height

  <line x1="0" x2="100%" y1={y} y2={y}/>
  <text class="scale" x="100%" dx="-6" y={y - 4.0}>"{plot.top / 1000} ms"</text>
}

// Round times along a span, with their labels' baseline at `y`.
pub view Axis(span: Span, width: F64, y: F64) {
  for (time, label) in axis.marks(span, (width / 90.0).to_int_clamped(2, 40)) key time {
    x = span.share(time) * width
    if x + 7.0 * F64(label.size) < width {
      <line x1={x} x2={x} y1={y - 11.0} y2={y + 4.0}/>
      <text class="time" x={x + 4.0} y={y}>{label}</text>
    }
  }
}
