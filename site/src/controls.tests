import test_tabs { BrowserTab, css, open_tab, role, wait }
import ./helpers { downloaded, open_with, rows_in }

with test_tabs

// Twelve seconds at about 50 fps, with a spike every two. No time is round, so rounding would show.
fn recorded_text() -> Text {
  rows = List.filled_by(600, at => {
    fraction = (at * 37 % 1000).zero_pad(3)
    "{at * 20}.{fraction},{if at % 100 == 50 { 55 } else { 4 }}.{fraction},7.001\n"
  })

  "start_ms,cpu_ms,gpu_ms\n" + rows.join("")
}

fn recorded_rows() -> List<Text> { rows_in(recorded_text()) }

fn type_rate(tab: BrowserTab, typed: Str) {
  tab.type("Other refresh rate", typed)
  tab.press("enter")
}

test "none of the rate buttons alters the timings" {
  tab = open_with(recorded_text())
  for rate in [30, 60, 75, 120, 144, 240] {
    tab.click("{rate} Hz")
    expect tab.has_text(css("#cadence"), "at {rate} Hz") and downloaded(tab) == recorded_rows()
  }
}

test "no typed rate alters the timings, even if it's refused, and nor does a reload" {
  tab = open_with(recorded_text())
  for (typed, rate) in [
    ("10", "10"), ("1000", "1000"), ("59,94", "59.94"), ("5", "59.94"), ("", "59.94"),
  ] {
    type_rate(tab, typed)
    expect tab.has_text(css("#cadence"), "at {rate} Hz") and downloaded(tab) == recorded_rows()
  }

  tab.reload()
  expect downloaded(tab) == recorded_rows()
}

test "a generated hour is the same after a tour of the rates" {
  set_time_limit(120s)
  tab = open_tab("/")
  figures = css("#verdict, #totals, .group, #story")
  (timings, findings) = (downloaded(tab), tab.texts(figures))
  for rate in [30, 75, 120, 144, 240] { tab.click("{rate} Hz") }
  type_rate(tab, "60")
  expect downloaded(tab) == timings and tab.texts(figures) == findings
}

test "no other button, key or gesture alters the timings" {
  set_time_limit(120s)
  tab = open_with(recorded_text())
  for label in [
    "Processor: Every 2.0 s ×6", "List them all", "0:05.020", "Next stutter", "Previous stutter",
    "Next hitch", "Previous hitch", "Zoom in", "Zoom out", "Replay", "Stop", "Show all", "Time",
  ] {
    tab.click(role(:button, label))
  }

  expect downloaded(tab) == recorded_rows()

  for key in ["n", "p", "l", "w", "s", "a", "d", "r", "0", "?", "escape"] { tab.press(key) }
  wait(1s)
  expect downloaded(tab) == recorded_rows()

  for chart in ["#strip", "#close-up", ".group > svg"] {
    tab.point_at(css(chart), 100.0, 12.0)
    tab.pointer_down()
    tab.point_at(css(chart), 200.0, 12.0)
    tab.pointer_up()
    tab.scroll_by(css(chart), 0.0, -100.0)
    expect downloaded(tab) == recorded_rows()
  }

  expect tab.stored(:tab, "timings") == recorded_text()
}

test "a draft and its frame cap leave the open timings alone, unless it's opened" {
  tab = open_with(recorded_text())
  tab.paste(css("#verdict"), "5,8\n6,7")
  tab.type("Frame cap", "25")
  tab.click("Cancel")
  tab.click("30 Hz")
  expect downloaded(tab) == recorded_rows()
  tab.click("Paste timings")
  tab.click("Find stutters")
  expect downloaded(tab) == ["0.000,5.000,8.000", "40.000,6.000,7.000"]
}

test "the rate at which timings are pasted has no say in how they're read" {
  tab = open_with("5,8", rate: each(10, 60, 1000))
  tab.paste(css("#verdict"), "5,8\n6,7")
  tab.click("Find stutters")
  expect downloaded(tab) == ["0.000,5.000,8.000", "5.000,6.000,7.000"]
}
