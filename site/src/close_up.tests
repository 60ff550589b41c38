import test_tabs { BrowserTab, css }
import ./helpers { open_with, two_spikes }

with test_tabs

// Reads shapes back as the milliseconds where they begin and end, given the span that's in view.
fn stretches(tab: BrowserTab, selector: Str, from: Int, size: Int) -> List<(Int, Int)> {
  plot = tab.bounding_box(css("#close-up"))
  tab.bounding_boxes(css("#close-up {selector}")).map(box => {
    edges = [box.x, box.x + box.width].map(x => {
      from + ((x - plot.x) / plot.width * F64(size)).round().to_int_clamped(0, size)
    })

    (edges[0], edges[1])
  })
}

test "the late frame is drawn where it ran, and the one before it for as long as it stayed" {
  tab = open_with(two_spikes())
  expect tab.texts(css("#span")) == ["220.0 ms from 0:00.140"]
  expect stretches(tab, "[data-frame='11'] rect", 140, 220) == [(200, 255), (255, 262)]
  expect stretches(tab, "[data-frame='10'] rect", 140, 220)
    == [(180, 185), (185, 192), (200, 220), (220, 280)]
  expect tab.texts(css(".fresh, .frozen"))
    == ["7", "8", "9", "10", "3 repeats", "13", "15", "16", "17"]
  expect tab.count(css(".cross")) == 3 and tab.count(css(".tick")) == 12
}

test "every tick has exactly one frame on screen" {
  tab = open_with(two_spikes())
  tab.click(each("30 Hz", "144 Hz"))
  cells = stretches(tab, ":is(.fresh, .repeat) rect", 140, 220)
  expect cells[0].0 == 140 and cells[cells.size - 1].1 == 360
  for at in 1..cells.size { expect cells[at - 1].1 == cells[at].0 }
}

test "each missed deadline is marked, and only the stage at fault is blamed" {
  tab = open_with(two_spikes())
  expect stretches(tab, ".overrun rect", 140, 220) == [(213, 255), (220, 262)]
  expect tab.texts(css(".overrun"))
    == ["42.0 ms past its deadline", "kept waiting, so 42.0 ms late"]
  tab.click("Next stutter")
  expect tab.texts(css("#span")) == ["180.0 ms from 0:01.140"]
  expect stretches(tab, ".overrun rect", 1140, 180) == [(1220, 1231)]
  expect tab.texts(css(".overrun.cause-graphics")) == ["11.0 ms past its deadline"]
}
