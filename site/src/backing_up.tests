import test_tabs { BrowserTab, css }
import ./helpers { open_with, preview, set_limit, submit }
import ./rules/helpers as rules { minute_of_freezes, rows_of }

with test_tabs

const warning =
  "2,920 frames are backed up: their times don't fit between their starts, which can hide stutters."

fn summary(tab: BrowserTab) -> List<Text> { tab.texts(css("#verdict, #hidden, #backed-up")) }

test "freezes that vanish in a queue for graphics get a warning, and no clean verdict" {
  set_time_limit(120s)
  tab = open_with("5,8", rate: 144)
  tab.paste(css("#verdict"), minute_of_freezes(stages: "5,21"))
  expect submit(tab) == "Averages 47.6 fps, but its frames back up"
  expect tab.texts(css("#backed-up")) == [warning] and not tab.is_visible("Nothing to fix")
  expect tab.has_text(css(".finding"), "Check the columns and their units")
  tab.click("Paste timings")
  expect preview(tab).ends_with(" {warning}")
}

test "the count is the same at another rate, after a reload and in a download" {
  set_time_limit(120s)
  tab = open_with("5,8")
  tab.paste(css("#verdict"), minute_of_freezes(stages: "5,21"))
  submit(tab)
  expected: List<Text> = ["Averages 47.6 fps, but judders", warning]
  expect summary(tab) == expected
  tab.reload()
  expect summary(tab) == expected
  tab.click("Download these timings")
  tab.paste(css("#verdict"), tab.downloads()[0].text())
  submit(tab)
  expect summary(tab) == expected
}

test "nothing speaks of backing up when the times fit between the starts" {
  tab = open_with("5,8", rate: 144)
  tab.paste(css("#verdict"), minute_of_freezes(stages: "5,7"))
  expect not preview(tab).contains("backed up")
  submit(tab)
  expect summary(tab) == ["Averages 49.5 fps, but stutters 11 times"]
}

// Four seconds at 50 fps, with one long graphics time.
fn open_with_spike(gpu: Str) -> BrowserTab {
  open_with("FrameTime,cpu,gpu\n{rows_of(200, "20,5,7", [(100, 100, "20,5,{gpu}")])}")
}

const one_hidden = "1 stutter under 500 ms is hidden."

test "backing up comes after the stutters that are left, and before those that are hidden" {
  one = "1 frame is backed up: the frames' times don't fit between their starts, which can hide stutters."
  tab = open_with_spike("96")
  expect summary(tab) == ["Averages 50.0 fps, but stutters once", one]
  set_limit(tab, "500")
  expect summary(tab) == ["Averages 50.0 fps, but its frames back up", one_hidden, one]
}

test "a frame that finishes just as the fifth after it starts backs nothing up" {
  tab = open_with_spike("95")
  set_limit(tab, "500")
  expect summary(tab) == ["Averages 50.0 fps, with no stutter of 500 ms or more", one_hidden]
}
