import test_tabs { BrowserTab, css, wait }
import ./helpers {
  click_along, open_with, point_along, two_slowdowns, two_spikes, with_a_pattern, with_judder,
}
import ./rules/helpers as rules { quick_spikes, rows_of, spiked }
import ./rules/timings

with test_tabs

// Where a shape begins and ends along the strip, in percent.
fn extent(tab: BrowserTab, selector: Str) -> List<Int> {
  (strip, box) = (tab.bounding_box(css("#strip")), tab.bounding_box(css(selector)))
  [box.x, box.x + box.width].map(
    x => (100.0 * (x - strip.x) / strip.width).round().to_int_clamped(0, 100)
  )
}

test "each stutter is drawn at its time, in its cause's color, and as tall as its freeze" {
  tab = open_with(two_spikes())
  expect extent(tab, "#strip .cause-processor") == [10, 14]
  expect extent(tab, "#strip .cause-bunching") == [14, 15]
  expect extent(tab, "#strip .cause-graphics") == [59, 62]
  expect tab.texts(css("#strip .scale")) == ["80 ms"]
  expect tab.bounding_box(css("#strip .cause-processor")).height.round() == 80.0
  expect tab.bounding_box(css("#strip .cause-graphics")).height.round() == 40.0
}

test "a click on a spike explains it, and a click elsewhere moves the close-up there" {
  tab = open_with(two_spikes())
  click_along(tab, each("#strip", ".group > svg"), 0.6)
  expect tab.texts(css("#span, #position"))
    == ["180.0 ms from 0:01.140", "Stutter 2 of 2, at 0:01.220"]
  click_along(tab, "#strip", 0.4)
  expect extent(tab, "#lens") == [36, 44]
}

test "a drag in either direction shows that stretch, and stops at the session's edge" {
  tab = open_with(two_spikes())
  point_along(tab, "#strip", 0.5)
  tab.pointer_down()
  point_along(tab, "#strip", 0.75)
  expect extent(tab, "#lens") == [50, 75]
  point_along(tab, "#strip", -0.1)
  tab.pointer_up()
  point_along(tab, "#strip", 0.9)
  expect extent(tab, "#lens") == [0, 50]
}

test "choosing a pattern goes to its worst stutter, and the steps then keep to it" {
  tab = open_with(with_a_pattern())
  tab.click("Processor: Every 2.0 s ×6")
  expect tab.texts(css("#position, #recurrence"))
    == ["Stutter 2 of 7, at 0:03.020", "Recurs every 2.0 s"]
  expect tab.attribute(css("#strip .cause-graphics"), "d") == ""
  tab.click("Next stutter")
  expect tab.texts(css("#position")) == ["Stutter 4 of 7, at 0:05.020"]
  tab.click("Processor: Every 2.0 s ×6")
  tab.click("Previous stutter")
  expect tab.texts(css("#position")) == ["Stutter 3 of 7, at 0:04.020"]
}

test "another refresh rate has other patterns, so it forgets the chosen one" {
  tab = open_with(with_a_pattern())
  tab.click("Irregular ×1")
  expect tab.count(css(".dimmed")) == 1
  tab.click("120 Hz")
  expect tab.count(css(".dimmed")) == 0
}

test "patterns beyond the first four are a click away" {
  // Each spell has six spikes, which come 0.5 s apart in the first and 0.9 s apart in the last.
  spells = List.filled_by(5, spell => {
    List.filled_by(6, at => (10 + spell * 700 + at * (25 + 5 * spell), 20, 7))
  })

  tab = open_with(timings.write(spiked(3100, spells.flat_map(spikes => spikes))))
  expect tab.count(css(".group")) == 4
  tab.click("Show all 5 patterns")
  expect tab.texts(css(".group"))
    == [500, 600, 700, 800, 900].map(ms => "Processor: Every {ms}.0 ms ×6")
}

test "judder is drawn where it is, apart from the stutters, and has an entry in the key" {
  tab = open_with(with_judder())
  expect extent(tab, "#strip .judder") == [10, 50]
  expect (tab.attribute(css("#strip .judder"), "d") else "").bytes.count(byte => byte == 'M') == 8
  expect tab.bounding_box(css("#strip .judder")).height.round() == 40.0
  expect extent(tab, "#strip .cause-processor") == [30, 31]
  expect tab.attribute(css("#strip .cause-graphics"), "d") == ""
  expect tab.texts(css(".legend .judder")) == ["Judder"]

  tab.click("Show all")
  wait(1s)
  expect (tab.attribute(css("#close-up .judder"), "d") else "").contains("V-40000H")
}

test "a click on judder explains it, and the steps lead on to the stutters" {
  tab = open_with(with_judder())
  click_along(tab, "#strip", 0.201)
  expect tab.texts(css(".frozen, .overrun, #position"))
    == ["1 repeat", "1.0 ms past its deadline", "Judder at 0:02.020"]
  expect tab.is_disabled("Previous stutter") and tab.count(css("[aria-current='true']")) == 0
  tab.click("Next stutter")
  expect tab.texts(css("#position")) == ["Stutter 1 of 1, at 0:03.020"]

  // A pattern's row has no judder in it.
  click_along(tab, ".group > svg", 0.201)
  expect tab.texts(css("#position")) == ["Stutter 1 of 1, at 0:03.020"]
}

test "a pattern keeps its period when one of its stutters comes a little late" {
  // The processor spikes at each odd second, except that the last spike is 100 ms late.
  spikes = List.filled_by(11, at => (50 + at * 100 + (if at == 10 { 5 } else { 0 }), 40, 7))
  tab = open_with(timings.write(spiked(1100, spikes)), rate: 100)
  expect tab.texts(css(".group")) == ["Processor: Every 2.0 s ×10", "Irregular ×1"]
}

test "each slowdown is marked where it is, and has an entry in the key" {
  tab = open_with(two_slowdowns())
  expect extent(tab, "#strip .slowdown") == [17, 61]

  // Each mark is written "M{from} 0V-1H{to}V0", in columns that are two pixels wide.
  path = tab.attribute(css("#strip .underline"), "d") else ""
  edges = path.replace("M", " ").replace(" 0V-1H", " ").replace("V0", "").words().list()
  width = tab.bounding_box(css("#strip")).width
  expect edges.filter_map(edge => edge.to_float()).map(column => (200.0 * column / width).round())
    == [17.0, 26.0, 48.0, 61.0]
  expect tab.texts(css(".legend .slowdown")) == ["Slowdown"]
}

test "a short slowdown at the very end of an hour can be seen" {
  tab = open_with(rows_of(36_000, "5,100", [(35_989, 36_000, "5,200")]))
  (strip, mark) = (tab.bounding_box(css("#strip")), tab.bounding_box(css("#strip .slowdown")))
  expect mark.width.round() == 2.0 and (strip.x + strip.width - mark.x).round() == 2.0
}

test "quick spikes and the long freezes among them are two patterns" {
  tab = open_with(timings.write(quick_spikes(6000)), rate: 60)
  expect tab.texts(css("#verdict em, #judder, .group"))
    == ["stutters 609 times", "Processor: Every 183.3 ms ×600", "Processor: Every 11.2 s ×9"]
}

test "the list and the keys keep to the row that's singled out" {
  regular = [50, 250, 350, 450, 550].map(row => (row, row, "40,25,7"))
  rows = rows_of(600, "20,5,7", regular + [(150, 150, "60,45,7"), (200, 200, "80,5,67")])
  tab = open_with("FrameTime,cpu,gpu\n{rows}")
  expect tab.texts(css("#position")) == ["Stutter 3 of 7, at 0:04.060"]
  tab.click("Processor: Every 2.0 s ×6")
  expect tab.texts(css("#listed, #listed + .muted")) == ["6 stutters", "in this pattern"]
  tab.press("n")
  expect tab.texts(css("#position")) == ["Stutter 4 of 7, at 0:05.120"]
  tab.press("l")
  expect tab.texts(css("#position")) == ["Stutter 2 of 7, at 0:03.020"]
  tab.click("Irregular ×1")
  expect tab.texts(css("#listed, #listed + .muted")) == ["1 stutter", "in no pattern"]
}
