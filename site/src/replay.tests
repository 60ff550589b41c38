import test_tabs { BrowserTab, css, wait }
import ./helpers { open_with, two_spikes, with_a_pattern }

with test_tabs

// The time that a circle stands at, in milliseconds, while the close-up runs from 140 to 360.
fn time_of(tab: BrowserTab, selector: Str) -> F64 {
  (plot, box) = (tab.bounding_box(css("#close-up")), tab.bounding_box(css(selector)))
  (140.0 + 220.0 * (box.x + box.width / 2.0 - plot.x) / plot.width).round()
}

test "the dot stands still through the freeze while the ring moves on, and then it jumps" {
  tab = open_with(two_spikes())
  tab.click("Replay")
  expect tab.has_text(css("#readout"), "13.6× slower.")
  wait(1s)
  expect time_of(tab, "#dot") == 200.0 and 210.0 <= time_of(tab, "#ring") <= 215.0
  wait(800ms)
  expect time_of(tab, "#dot") == 200.0 and 269.0 <= time_of(tab, "#ring") <= 274.0

  // Frame 13 started at 262 ms, and frames usually take 20 ms to reach the screen.
  wait(250ms)
  expect time_of(tab, "#dot") == 282.0
  tab.click("Stop")
  expect tab.count(css("#dot")) == 0
}

test "a span that's too long to show a stutter can't be replayed" {
  tab = open_with(with_a_pattern())
  tab.click("Replay")
  tab.click("Show all")
  wait(1s)
  expect tab.is_disabled("Replay") and tab.count(css("#ring")) == 0
}

test "a smooth session has nothing to list, and four seconds of it replay at real speed" {
  tab = open_with("5,20\n".repeat(200))
  expect tab.texts(css("#verdict")) == ["Averages 50.0 fps, and never stutters"]
  expect tab.is_visible("There are none at this refresh rate.")
  tab.click("Show all")
  wait(1s)
  expect tab.texts(css("#span")) == ["4.0 s from 0:00.000"]
  tab.click("Replay")
  expect tab.texts(css("#readout"))[0].starts_with("Real speed.")
}
