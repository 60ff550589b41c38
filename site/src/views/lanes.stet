// Where things are in the close-up, in pixels.
import ../rules/span { Span }

pub const height = 290.0
pub const axis_height = 22.0
pub const bar_height = 36.0

pub table Lane | label: Str  | top: F64 {
  processor    | "Processor" | 56.0
  graphics     | "Graphics"  | 142.0
  screen       | "On screen" | 228.0
}

pub fn Lane.middle(self) -> F64 { @top + bar_height / 2.0 }
pub fn Lane.bottom(self) -> F64 { @top + bar_height }

pub fn nearest(y: F64) -> Lane {
  Lane.all.first_where(lane => y < lane.bottom() + 25.0) else :screen
}

pub data Ruler { span: Span, width: F64 }

// A time that's far out of view is drawn only a little way out, since a browser's shapes have
// limits.
pub fn Ruler.x(self, time: Int) -> F64 { @span.share(time).clamp(-50.0, 50.0) * @width }

// The left edge and the width of as much of a stretch as is in view.
pub fn Ruler.clip(self, from: Int, to: Int) -> (F64, F64) {
  (left, right) = (@x(from).clamp(0.0, @width), @x(to).clamp(0.0, @width))
  (left, right - left)
}

pub fn text_width(text: Str) -> F64 { 6.4 * F64(text.char_count()) + 4.0 }
