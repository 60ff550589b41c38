// Taps and drags on a drawing that a finger may also scroll the page from.
//
// The page hears a finger's first moves before the browser has decided whether it's scrolling. So
// they're held back until the finger has clearly gone sideways, or has lifted without scrolling.
import extra/gestures { Motion }

// A browser has decided by the time that a finger has gone this many pixels.
const decided_within = 20.0

// `landing` is where a finger came down, for as long as its moves are held back.
pub type Drags { pointers: gestures.Pointers = gestures.Pointers(), landing: (F64, F64)? = none }

pub fn Drags.new() -> Drags { Drags {} }

pub fn Drags.press(edit self, event: PointerEvent) {
  @pointers.press(event)

  // Two fingers pinch, and don't scroll.
  may_scroll = (event.touch or event.pen) and @pointers.count() == 1
  @landing = if may_scroll { (event.client_x, event.client_y) } else { none }
}

pub fn Drags.move(edit self, event: PointerEvent) -> Motion? {
  if @landing is some((x, y)) {
    across = (event.client_x - x).abs()
    if across < decided_within or across <= (event.client_y - y).abs() { return none }
    @landing = none
  }

  @pointers.move(event)
}

// What's left to do when a pointer lifts. A drag's motion is the one that was held back.
pub type Lift = tap | drag(Motion) | done

pub fn Drags.lift(edit self, event: PointerEvent) -> Lift {
  held_back = if @landing.take() is none { none } else { @pointers.move(event) }
  if @pointers.lift(event) { return :tap }
  :drag(held_back else return :done)
}

pub fn Drags.cancel(edit self, event: PointerEvent) {
  @landing = none
  @pointers.cancel(event)
}
