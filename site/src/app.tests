import test_tabs { css, open_tab }
import ./helpers { open_with, two_spikes, with_a_pattern, with_judder }

with test_tabs

test "the page opens on an hour that averages 60 fps and still stutters" {
  set_time_limit(120s)
  tab = open_tab("/")
  expect tab.texts(css("#verdict")) == ["Averages 60.0 fps, but stutters 283 times"]
  expect tab.has_text(css("#cadence"), "60 min at 60 Hz. At this pace, each tick should bring one")
}

test "a steady 60 fps loses every other frame at 30 Hz, and repeats each at 120" {
  set_time_limit(120s)
  tab = open_tab("/")
  tab.type("Session", "Puzzle game, smooth")
  expect tab.texts(css("#totals dd")) == ["216,000", "216,000", "0", "0"]
  tab.click("30 Hz")
  expect tab.texts(css("#totals dd")) == ["216,000", "108,000", "108,000", "0"]
  expect tab.has_text(css("#cadence"), "A tick usually brings 2.0 frames")
  tab.click("120 Hz")
  expect tab.texts(css("#totals dd")) == ["216,000", "216,000", "0", "215,999"]
  expect tab.has_text(css("#cadence"), "A frame usually lasts 2.0 ticks")
  expect tab.texts(css("#verdict")) == ["Averages 60.0 fps, and never stutters"]
}

test "another rate can be typed, and a wrong one changes nothing" {
  set_time_limit(120s)
  tab = open_tab("/")
  for typed in ["59,94", "5", ""] {
    tab.type("Other refresh rate", typed)
    tab.press("enter")
    expect tab.has_text(css("#cadence"), "at 59.94 Hz")
    expect tab.is_visible("Enter a rate from 10 to 1000.") == (typed == "5")
  }

  expect tab.value("Other refresh rate") == "59.94"
  tab.click("60 Hz")
  expect tab.value("Other refresh rate") == ""
}

test "each pattern has a row, and the rows account for every stutter" {
  set_time_limit(120s)
  tab = open_tab("/")

  // The planted periods are 20 s, 90 s and 5 min, and each gap wanders by up to 1%.
  expect tab.texts(css(".group")) == [
    "Processor: Every 20.0 s ×179",
    "Graphics: Every 89.9 s ×40",
    "Processor: Every 5 min ×12",
    "Irregular ×52",
  ]
}

test "the page fits a phone and a tablet" {
  tab = open_with(with_a_pattern())
  tab.resize(each(340, 800), 800)
  expect not tab.overflows_horizontally(css("html"))
}

test "timings that take no time, or all day, can still be looked through" {
  (text, verdict) = each(
    ("0,0", "Too short to have a frame rate"),
    ("0,0\n0,0\n0,0\n0,86400000", "Averages 0.0 fps, but stutters once"),
  )
  tab = open_with(text)
  for key in ["w", "d", "r", "n", "0", "s"] { tab.press(key) }
  expect tab.texts(css("#verdict")) == [verdict]
}

test "nothing that someone does at random breaks the page" {
  set_time_limit(180s)
  open_with(each(two_spikes(), with_a_pattern(), with_judder())).run_random_steps(40)
}
