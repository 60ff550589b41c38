// Fingers on a phone, which scroll the page as well as tap and drag.
import test_tabs { BrowserTab, css, open_blank_tab, wait }

with test_tabs

fn open_on_phone() -> BrowserTab {
  tab = open_blank_tab()
  tab.add_touch_screen()
  tab.resize(390, 800)
  tab.visit("/")
  tab
}

fn place(tab: BrowserTab) -> List<Text> { tab.texts(css("#span, #position")) }
fn top_of_page(tab: BrowserTab) -> F64 { tab.bounding_box(css("#verdict")).y }

// Puts a finger at a share of an element's width, and takes it through these offsets in pixels.
fn slide(tab: BrowserTab, selector: Str, share: F64, path: [(F64, F64)]) {
  box = tab.bounding_box(css(selector))
  (x, y) = (box.width * share, box.height / 2.0)
  tab.finger_down(css(selector), x, y)
  for (across, down) in path { tab.finger_move(css(selector), x + across, y + down) }
  tab.finger_up()
  wait(1s)
}

test "a swipe up from the strip scrolls the page, and leaves the close-up where it was" {
  set_time_limit(120s)
  tab = open_on_phone()
  top = top_of_page(tab)
  slide(tab, "#strip", 0.5, [(each(0.0, 10.0), -200.0)])
  expect top_of_page(tab) < top - 100.0
  expect place(tab) == ["250.0 ms from 7:32.716", "Stutter 39 of 283, at 7:32.783"]
}

test "a sideways drag along the strip shows that stretch" {
  set_time_limit(120s)
  tab = open_on_phone()
  slide(tab, "#strip", 0.3, [(0.4 * tab.bounding_box(css("#strip")).width, 0.0)])
  expect place(tab)[0].starts_with("24 min from ")
}
