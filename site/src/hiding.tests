import test_tabs { BrowserTab, css, role, wait }
import ./helpers { click_along, downloaded, open_with, set_limit, two_slowdowns, with_judder }
import ./rules/helpers as rules { long_and_short_freezes, rows_of, spiked }
import ./rules/timings

with test_tabs

const field = "Hide freezes under"
const refusal = "Enter a whole number from 1 to 1000."

fn position(tab: BrowserTab) -> Text { tab.texts(css("#position"))[0] }
fn listed_freezes(tab: BrowserTab) -> List<Text> { tab.texts(css("tbody .freeze")) }

test "the field starts blank, and a limit that hides nothing isn't mentioned" {
  tab = open_with(long_and_short_freezes())
  expect tab.value(field) == ""
  set_limit(tab, each("", "40"))
  expect tab.texts(css("#verdict, #hidden, #listed"))
    == ["Averages 49.4 fps, but stutters 16 times", "16 stutters"]
}

test "a limit takes the short stutters out of the list, and the summary counts them" {
  (tab, limit) = (open_with(long_and_short_freezes()), each("41", "50", "80"))
  set_limit(tab, limit)
  expect tab.texts(css("#verdict, #hidden, #listed")) == [
    "Averages 49.4 fps, but stutters 11 times",
    "5 stutters under {limit} ms are hidden.",
    "11 stutters",
  ]
  expect listed_freezes(tab) == List.filled(11, "80.0 ms")
  expect tab.texts(css(".group")) == ["Late start: Every 5.1 s ×11"]
}

test "a limit is taken on leaving the field, and not as it's typed" {
  tab = open_with(long_and_short_freezes())
  tab.type(field, "50")
  expect tab.texts(css("#listed")) == ["16 stutters"]
  tab.press("tab")
  expect tab.texts(css("#listed")) == ["11 stutters"]
}

test "anything but a whole number from 1 to 1000 is refused, and the last limit stays" {
  tab = open_with(long_and_short_freezes())
  set_limit(tab, "50")
  for typed in ["0", "1001", "-5", "33.3", "abc"] {
    set_limit(tab, typed)
    expect tab.texts(css("#hidden, [role='alert']"))
      == ["5 stutters under 50 ms are hidden.", refusal]
  }

  set_limit(tab, "")
  expect tab.texts(css("#hidden, #listed")) == ["16 stutters"] and not tab.is_visible(refusal)
}

test "the limit outlasts a change of rate and a reload, and so does clearing it" {
  tab = open_with(long_and_short_freezes())
  set_limit(tab, "70")
  tab.click("60 Hz")
  expected: List<Text> = ["5 stutters under 70 ms are hidden.", "8 stutters"]
  expect tab.texts(css("#hidden, #listed")) == expected
  tab.reload()
  expect tab.value(field) == "70" and tab.texts(css("#hidden, #listed")) == expected
  set_limit(tab, "")
  tab.reload()
  expect tab.value(field) == "" and tab.texts(css("#hidden, #listed")) == ["13 stutters"]
}

test "no limit changes the totals or a download" {
  tab = open_with(long_and_short_freezes())
  rows = downloaded(tab)
  for limit in ["40", "41", "50", "80", "1000"] {
    set_limit(tab, limit)
    expect tab.texts(css("#totals dd")) == ["3,000", "3,000", "0", "38"] and downloaded(tab) == rows
  }
}

test "hiding a stutter changes neither the judder nor the slowdowns" {
  (text, drawing) = each((with_judder(), "#strip .judder"), (two_slowdowns(), "#strip .underline"))
  tab = open_with(text)
  figures = css("#judder, #slowdowns, #totals")
  (said, drawn) = (tab.texts(figures), tab.attribute(css(drawing), "d"))
  set_limit(tab, "1000")
  expect tab.texts(css("#hidden")) == ["1 stutter under 1000 ms is hidden."]
  expect tab.texts(figures) == said and tab.attribute(css(drawing), "d") == drawn
}

test "the field and its refusal fit a phone, while a row is singled out" {
  tab = open_with(long_and_short_freezes())
  tab.resize(340, 800)
  tab.click("Irregular ×5")
  set_limit(tab, "abc")
  expect tab.is_visible(refusal) and not tab.overflows_horizontally(css("html"))
  expect tab.bounding_box(role(:alert)).x >= 0.0
}

test "a refusal doesn't move the row whose click took the focus from the field" {
  tab = open_with(long_and_short_freezes())
  tab.type(field, "-1")
  tab.click("0:10.120")
  expect tab.is_visible(refusal) and position(tab) == "Stutter 4 of 16, at 0:10.120"
}

test "a session whose stutters are all hidden isn't called smooth" {
  tab = open_with(long_and_short_freezes())
  set_limit(tab, "81")
  expect tab.texts(css("#verdict, #hidden, #listed")) == [
    "Averages 49.4 fps, with no stutter of 81 ms or more",
    "16 stutters under 81 ms are hidden.",
    "0 stutters",
  ]
  expect tab.is_visible("They're all hidden.")
  expect tab.is_visible("Every stutter is hidden") and not tab.is_visible("Nothing to fix")
  expect tab.is_disabled("Previous stutter") and tab.is_disabled("Next stutter")
}

test "with no stutter left, the headline gives the next thing that's wrong" {
  (text, verdict) = each(
    (two_slowdowns(), "slows down 2 times"),
    (with_judder(), "judders"),
    (rows_of(2400, "5,25", [(600, 600, "100,25")]), "runs unevenly"),
  )
  tab = open_with(text)
  set_limit(tab, "1000")
  expect tab.texts(css("#verdict em")) == [verdict]
  expect tab.has_text(css(".finding"), "No stutter is left")
}

test "a chosen stutter that's left stays chosen, and is numbered and stepped among those left" {
  tab = open_with(long_and_short_freezes())
  expect position(tab) == "Stutter 2 of 16, at 0:05.040"
  set_limit(tab, "50")
  expect position(tab) == "Stutter 1 of 11, at 0:05.040" and tab.is_disabled("Previous stutter")
  tab.click("Next stutter")
  expect position(tab) == "Stutter 2 of 11, at 0:10.120"
}

test "hiding the chosen stutter leaves the close-up there, with none chosen and no row singled out" {
  tab = open_with(long_and_short_freezes())
  tab.click("Irregular ×5")
  wait(1s)
  expect position(tab) == "Stutter 1 of 16, at 0:02.620"
  span = tab.texts(css("#span"))
  set_limit(tab, "50")
  wait(1s)
  expect tab.texts(css("#span")) == span and tab.count(css(".dimmed, .overrun")) == 0
  expect tab.texts(css("#position, .finding h3, #listed"))
    == ["11 stutters", "No stutter is chosen", "11 stutters"]

  // The session lasts 60.76 seconds.
  click_along(tab, "#strip", 2.62 / 60.76)
  expect position(tab) == "11 stutters"
  set_limit(tab, "")
  expect tab.texts(css("#position, #listed")) == ["16 stutters", "16 stutters"]
  click_along(tab, "#strip", 2.62 / 60.76)
  expect position(tab) == "Stutter 1 of 16, at 0:02.620"
}

test "a refused limit, or the same one again, leaves a row singled out" {
  tab = open_with(long_and_short_freezes())
  set_limit(tab, "30")
  tab.click("Irregular ×5")
  for typed in ["abc", "30"] {
    set_limit(tab, typed)
    expect tab.texts(css("#listed")) == ["5 stutters"]
  }
}

test "a stutter that's hidden at another rate isn't chosen there, even once the limit is cleared" {
  // The freeze of 80 ms lasts 66.7 ms at 30 Hz.
  tab = open_with(long_and_short_freezes())
  set_limit(tab, "70")
  tab.click("30 Hz")
  expect tab.count(css("#headline")) == 0
  tab.type("Other refresh rate", "50")
  tab.press("enter")
  expect position(tab) == "Stutter 1 of 11, at 0:05.040"
  tab.click("30 Hz")
  set_limit(tab, "")
  expect tab.count(css("#headline")) == 0
}

test "a session with no stutter left opens on its judder, and no key leads to a hidden stutter" {
  tab = open_with(with_judder())
  set_limit(tab, "100")
  tab.reload()
  for key in ["l", "n", "p"] {
    tab.press(key)
    expect position(tab) == "Judder at 0:01.020"
  }
}

test "a click on a hidden stutter in the close-up zooms in on it, and chooses none" {
  tab = open_with(long_and_short_freezes())
  set_limit(tab, "50")
  tab.click("Show all")
  wait(1s)
  click_along(tab, "#close-up", 2.62 / 60.76)
  expect tab.texts(css("#span, .frozen, #position"))
    == ["180.0 ms from 0:02.540", "1 repeat", "11 stutters"]
}

test "a stutter that a limit has hidden isn't chosen again at a rate where it's longer" {
  tab = open_with(long_and_short_freezes())
  tab.click("Next stutter")
  tab.click("Next stutter")
  set_limit(tab, "81")
  tab.click("60 Hz")
  expect tab.is_visible("0:10.133") and position(tab) == "8 stutters"
}

// How many separate bars a chart draws for late starts.
fn late_starts_in(tab: BrowserTab, chart: Str) -> Int {
  path = tab.attribute(css("{chart} path.cause-late_start"), "d") else ""
  path.bytes.count(byte => byte == 'M')
}

test "the strip draws a hidden stutter like ordinary frames, and the close-up as before" {
  tab = open_with(long_and_short_freezes())
  tab.click("Show all")
  wait(1s)
  frames = tab.attribute(css("#strip .steady"), "d")
  expect late_starts_in(tab, "#strip") == 16 and late_starts_in(tab, "#close-up") == 16
  set_limit(tab, "50")
  expect late_starts_in(tab, "#strip") == 11 and late_starts_in(tab, "#close-up") == 16
  expect tab.attribute(css("#strip .steady"), "d") == frames
}

test "a pattern is found among all the stutters, and its row marks those that are left" {
  tab = open_with(long_and_short_freezes())
  set_limit(tab, "70")
  tab.click("60 Hz")
  expect tab.texts(css("#verdict, .group"))
    == ["Averages 49.4 fps, but stutters 8 times", "Late start: Every 5.1 s ×8 of 11"]
  expect late_starts_in(tab, ".group") == 8

  // The third of the pattern's stutters is hidden.
  click_along(tab, ".group > svg", 15.2 / 60.76)
  expect position(tab) == "Stutter 1 of 8, at 0:05.050"
  tab.click("Late start: Every 5.1 s ×8 of 11")
  expect listed_freezes(tab) == List.filled(8, "83.3 ms")
}

test "bunching is hidden by its freeze, like any other cause" {
  rows = rows_of(1000, "10,2,3", [(201, 202, "1,2,3"), (600, 600, "70,2,3")])
  tab = open_with("FrameTime,cpu,gpu\n{rows}")
  set_limit(tab, "20")
  expect tab.texts(css("#verdict em, #hidden, tbody button, tbody .dotted, tbody .freeze"))
    == ["stutters 2 times", "0:06.000", "Late start", "80.0 ms", "0:02.020", "Bunching", "20.0 ms"]
  set_limit(tab, "21")
  expect tab.texts(css("#verdict, #hidden, .group")) == [
    "Averages 99.6 fps, but stutters once",
    "1 stutter under 21 ms is hidden.",
    "Irregular ×1 of 2",
  ]
}

test "a pattern with no stutter left gives up its place among the first four" {
  // Each spell has six spikes, which come 0.5 s apart in the first and 0.9 s apart in the last.
  // Those of the first freeze for 40 ms, and the others for 60.
  spells = List.filled_by(5, spell => {
    cpu = if spell == 0 { 20 } else { 40 }
    List.filled_by(6, at => (10 + spell * 700 + at * (25 + 5 * spell), cpu, 7))
  })

  tab = open_with(timings.write(spiked(3100, spells.flat_map(spikes => spikes))))
  expect tab.is_visible("Show all 5 patterns")
  set_limit(tab, "50")
  expect tab.texts(css(".group, .group ~ button"))
    == [600, 700, 800, 900].map(ms => "Processor: Every {ms}.0 ms ×6")
}

test "the limit outlasts a change of session, and leaves 20 of the racer's stutters at 120 Hz" {
  set_time_limit(120s)
  tab = open_with(long_and_short_freezes())
  set_limit(tab, "30")
  tab.click("120 Hz")
  tab.type("Session", "Racer with a drifting limiter")
  expect tab.texts(css("#verdict, #hidden, .group")) == [
    "Averages 59.9 fps, but stutters 20 times",
    "432 stutters under 30 ms are hidden.",
    "Irregular ×20 of 21",
  ]
}

test "a row's long count doesn't run under its marks" {
  set_time_limit(120s)
  spikes = List.filled_by(
    1100,
    at => (10 + 10 * at, 10 + 10 * at, if at % 2 == 0 { "58,7" } else { "62,7" }),
  )
  tab = open_with(rows_of(11_100, "5,7", spikes), rate: 240)
  tab.resize(1300, 800)
  set_limit(tab, "60")
  (count, marks) = (tab.bounding_box(css(".group .muted")), tab.bounding_box(css(".group > svg")))
  expect tab.has_text(css(".group"), "of 1,100") and count.x + count.width < marks.x
}

test "the help explains the field" {
  tab = open_with(with_judder())
  tab.press("?")
  expect tab.has_text(role(:dialog, "How it works"), "Hide freezes under, above the list, takes")
}
