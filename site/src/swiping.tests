// Fingers on a phone, which scroll the page as well as tap and drag.
import test_tabs { BrowserTab, css, wait }
import ./helpers { open_with, with_a_pattern }

with test_tabs

fn place(tab: BrowserTab) -> List<Text> { tab.texts(css("#span, #position")) }
fn top_of_page(tab: BrowserTab) -> F64 { tab.bounding_box(css("#verdict")).y }

// Puts a finger at a share of an element's width, and takes it through these offsets in pixels.
// Returns how far the page scrolled.
fn slide(tab: BrowserTab, selector: Str, share: F64, path: [(F64, F64)]) -> ignorable F64 {
  box = tab.bounding_box(css(selector))
  (x, y) = (box.width * share, box.height / 2.0)
  tab.finger_down(css(selector), x, y)
  top = top_of_page(tab)
  for (across, down) in path { tab.finger_move(css(selector), x + across, y + down) }
  tab.finger_up()
  wait(1s)
  (top_of_page(tab) - top).abs()
}

test "a swipe up from the strip scrolls the page, and leaves the close-up where it was" {
  set_time_limit(120s)
  tab = open_with(none, rate: 60, on_phone: true)
  expect slide(tab, "#strip", 0.5, [(each(0.0, 10.0), -200.0)]) > 100.0
  expect place(tab) == ["250.0 ms from 7:32.716", "Stutter 39 of 283, at 7:32.783"]
}

test "a sideways drag along the strip shows that stretch" {
  set_time_limit(120s)
  tab = open_with(none, rate: 60, on_phone: true)
  slide(tab, "#strip", 0.3, [(0.4 * tab.bounding_box(css("#strip")).width, 0.0)])
  expect place(tab)[0].starts_with("24 min from ")
}

// Each goes up and then the next comes down: straight, slowly, on a slant, and starting sideways.
const swipes: List<List<(F64, F64)>> = [
  [(0.0, -120.0)],
  [(1.0, 14.0), (3.0, 120.0)],
  [(-90.0, -120.0)],
  [(10.0, 0.0), (10.0, 120.0)],
  [(4.0, -40.0), (150.0, -120.0)],
]

test "no swipe that scrolls the page moves the close-up or the choice, wherever it begins" {
  set_time_limit(180s)
  tab = open_with(with_a_pattern(), on_phone: true)

  // A quarter of the way along, the strip and the pattern's row have a stutter to tap.
  (from, before) = (each("#strip", ".group:nth-child(2) > svg", "#close-up"), place(tab))
  for path in swipes {
    expect slide(tab, from, 0.25, path) > 50.0
    expect (path, place(tab)) == (path, before)
  }
}

test "a swipe doesn't stop the close-up on its way to a stutter" {
  set_time_limit(120s)
  tab = open_with(with_a_pattern(), on_phone: true)
  before = place(tab)
  tab.press("0")
  wait(1s)
  tab.press("l")
  expect slide(tab, each("#strip", "#close-up"), 0.5, swipes[0]) > 50.0 and place(tab) == before
}

test "a finger that taps, or drags sideways however little, does what a mouse does" {
  set_time_limit(180s)
  (from, across) = (each("#strip", "#close-up"), each(0.0, 14.0, 100.0))
  touched = open_with(with_a_pattern(), on_phone: true)
  clicked = open_with(with_a_pattern(), on_phone: true)
  slide(touched, from, 0.25, [(across, 0.0)])

  box = clicked.bounding_box(css(from))
  clicked.point_at(css(from), box.width * 0.25, box.height / 2.0)
  clicked.pointer_down()
  clicked.point_at(css(from), box.width * 0.25 + across, box.height / 2.0)
  clicked.pointer_up()
  wait(1s)
  expect place(touched) == place(clicked)
}

test "two fingers that part up and down still zoom the close-up" {
  tab = open_with(with_a_pattern(), on_phone: true)
  expect place(tab)[0].starts_with("220.0 ms from ")
  tab.finger_down(css("#close-up"), 150.0, 110.0)
  tab.finger_down(css("#close-up"), 150.0, 150.0, finger: 2)
  tab.finger_move(css("#close-up"), 150.0, 70.0)
  expect place(tab)[0].starts_with("110.0 ms from ")
}
