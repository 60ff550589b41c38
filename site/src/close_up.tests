import test_tabs { BrowserTab, css, wait }
import ./helpers { open_with, two_spikes, with_a_pause }
import ./rules/helpers as rules { spiked }
import ./rules/timings

with test_tabs

// Reads shapes back as the milliseconds where they begin and end, given the span that's in view.
fn stretches(tab: BrowserTab, selector: Str, from: Int, size: Int) -> List<(Int, Int)> {
  plot = tab.bounding_box(css("#close-up"))
  tab.bounding_boxes(css("#close-up {selector}")).map(box => {
    edges = [box.x, box.x + box.width].map(x => {
      from + ((x - plot.x) / plot.width * F64(size)).round().to_int_clamped(0, size)
    })

    (edges[0], edges[1])
  })
}

test "the late frame is drawn where it ran, and the one before it for as long as it stayed" {
  tab = open_with(two_spikes())
  expect tab.texts(css("#span")) == ["220.0 ms from 0:00.140"]
  expect stretches(tab, "[data-frame='11'] rect", 140, 220) == [(200, 255), (255, 262)]
  expect stretches(tab, "[data-frame='10'] rect", 140, 220)
    == [(180, 185), (185, 192), (200, 220), (220, 280)]
  expect tab.texts(css(".fresh, .frozen"))
    == ["7", "8", "9", "10", "3 repeats", "13", "15", "16", "17"]
  expect tab.count(css(".cross")) == 3 and tab.count(css("#close-up .tick")) == 12
}

test "every tick has exactly one frame on screen" {
  tab = open_with(two_spikes())
  tab.click(each("30 Hz", "144 Hz"))
  cells = stretches(tab, ":is(.fresh, .repeat) rect", 140, 220)
  expect cells[0].0 == 140 and cells[cells.size - 1].1 == 360
  for at in 1..cells.size { expect cells[at - 1].1 == cells[at].0 }
}

test "each missed deadline is marked, and only the stage at fault is blamed" {
  tab = open_with(two_spikes())
  expect stretches(tab, ".overrun rect", 140, 220) == [(213, 255), (220, 262)]
  expect tab.texts(css(".overrun"))
    == ["42.0 ms past its deadline", "kept waiting, so 42.0 ms late"]
  tab.click("Next stutter")
  expect tab.texts(css("#span")) == ["180.0 ms from 0:01.140"]
  expect stretches(tab, ".overrun rect", 1140, 180) == [(1220, 1231)]
  expect tab.texts(css(".overrun.cause-graphics")) == ["11.0 ms past its deadline"]
}

// How many pixels along the close-up a share of its width is.
fn across(tab: BrowserTab, share: F64) -> F64 { tab.bounding_box(css("#close-up")).width * share }

test "the buttons zoom about the middle, and out as far as the whole session" {
  tab = open_with(two_spikes())
  tab.click("Zoom in")
  expect tab.texts(css("#span")) == ["110.0 ms from 0:00.195"]
  tab.click("Zoom out")
  expect tab.texts(css("#span")) == ["220.0 ms from 0:00.140"]
  tab.click("Show all")
  wait(1s)
  expect tab.texts(css("#span")) == ["2.0 s from 0:00.000"] and tab.is_disabled("Zoom out")
  tab.scroll_by(css("#close-up"), 0.0, -100.0)
  expect tab.is_enabled("Zoom out")
}

test "a drag pans, and one that's interrupted lets go" {
  tab = open_with(two_spikes())
  tab.finger_down(css("#close-up"), 20.0 + across(tab, 0.5), 100.0)
  tab.finger_move(css("#close-up"), 20.0, 100.0)
  tab.cancel_touch()
  tab.point_at(css("#close-up"), 300.0, 100.0)
  expect tab.texts(css("#span")) == ["220.0 ms from 0:00.250"]
}

test "from afar each lane is a chart, where a click on a spike zooms into it" {
  // The session lasts 20,020 ms, and its spikes are 4 and 15 seconds in.
  tab = open_with(timings.write(spiked(1000, [(200, 55, 7), (750, 5, 26)])))
  tab.click("Show all")
  wait(1s)
  expect tab.count(css("[data-frame]")) == 0
  for (chart, spike) in [("cpu", "V-55000H"), ("gpu", "V-26000H"), ("steady", "V-80000H")] {
    expect (tab.attribute(css("#close-up .{chart}"), "d") else "").contains(spike)
  }

  tab.point_at(css("#close-up"), across(tab, 0.75), 250.0)
  tab.pointer_down()
  tab.pointer_up()
  wait(1s)
  expect tab.texts(css("#span, #headline"))
    == ["180.0 ms from 0:14.940", "Graphics missed its deadline by 11.0 ms"]
}

test "opening other timings stops a flight" {
  tab = open_with(two_spikes())
  tab.click("Show all")
  tab.paste(css("#verdict"), timings.write(spiked(100, [(60, 5, 26)])))
  tab.click("Find stutters")
  wait(1s)
  expect tab.texts(css("#span")) == ["180.0 ms from 0:01.140"]
}

test "pointing at a lane reads out the frame that's there" {
  tab = open_with(two_spikes())

  // This is 265 ms, when each lane has a different frame.
  for (y, expected) in [
    (70.0, "Frame 13: processor 5.0 ms, graphics 7.0 ms, on screen for 1 tick"),
    (160.0, "Frame 12: processor 5.0 ms, graphics 7.0 ms, skipped"),
    (250.0, "Frame 10: processor 5.0 ms, graphics 7.0 ms, on screen for 4 ticks"),
  ] {
    tab.point_at(css("#close-up"), across(tab, 125.0 / 220.0), y)
    expect tab.texts(css("#readout")) == [expected]
  }

  expect tab.attribute(css(".lit"), "data-frame") == "10"
  tab.hover(css("#verdict"))
  expect tab.count(css(".lit")) == 0
}

test "a very fast game's stutter is still drawn frame by frame, even on a phone" {
  tab = open_with("0.5,1\n".repeat(500) + "0.5,70\n" + "0.5,1\n".repeat(500))
  tab.resize(390, 800)
  expect tab.count(css(".overrun.cause-graphics")) == 1
}

test "the ticks and the axis stand at their times" {
  tab = open_with(two_spikes())
  expect stretches(tab, ".tick", 140, 220).map(line => line.0)
    == List.filled_by(12, at => 140 + 20 * at)

  // A label begins about a millisecond's width after its time.
  expect tab.texts(css("#close-up .time")) == ["0:00.150", "0:00.200", "0:00.250", "0:00.300"]
  expect stretches(tab, ".time", 140, 220).map(label => label.0) == [151, 201, 251, 301]
}

test "a late start is marked from when the frame had to begin" {
  tab = open_with(with_a_pause())
  expect tab.texts(css("#span, .overrun.blamed"))
    == ["200.0 ms from 0:00.140", "started 32.0 ms late"]
  expect stretches(tab, ".blamed rect", 140, 200) == [(208, 240)]
}

test "a freeze in a very fast menu has its missed deadline marked" {
  (play, menu) = ("5,20\n".repeat(3000), "0.3,0.5\n".repeat(1000))
  tab = open_with(play + menu + "0.3,120\n" + menu + play)
  expect tab.texts(css(".overrun, #headline"))
    == ["85.0 ms past its deadline", "Graphics missed its deadline by 85.0 ms"]
}

test "however many frames surround a stutter, going to it marks its deadline" {
  set_time_limit(120s)

  // Frames start every `gap` milliseconds, so they queue up if graphics takes longer than that.
  (gap, gpu) = each((0.3, 0.2), (1.0, 0.5), (2.0, 2.5), (16.0, 17.0))
  rows = List.filled_by(3000, at => "{F64(at) * gap},0.1,{if at == 2000 { 200.0 } else { gpu }}\n")
  tab = open_with("start,cpu,gpu\n" + rows.join(""))
  for rate in ["30 Hz", "240 Hz"] {
    tab.click(rate)
    tab.press("l")
    wait(1s)
    lateness = tab.texts(css("#headline em"))[0]
    expect tab.texts(css(".overrun")) == ["{lateness} past its deadline"]
  }

  // From afar, the mark would only hide the chart.
  tab.press("0")
  wait(1s)
  expect tab.count(css(".overrun")) == 0
}
