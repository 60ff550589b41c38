import test_tabs { css }
import ./helpers { open_with, two_slowdowns }
import ./rules/helpers as rules { rows_of }

with test_tabs

test "a game that drops to 17 fps for twelve seconds is said to slow down" {
  tab = open_with(rows_of(2400, "5,20", [(961, 1164, "5,60")]), rate: each(50, 100))
  expect tab.texts(css("#verdict, #listed"))
    == ["Averages 42.7 fps, but slows down once", "0 stutters"]
  expect not tab.is_visible("Nothing to fix")
}

test "the summary gives a slowdown's start, length and frame rate, whatever the refresh rate" {
  tab = open_with(rows_of(2400, "5,20", [(961, 1164, "5,60")]))
  expect tab.is_visible("It slows down")
  for rate in [30, 60, 75, 120, 144, 240] {
    tab.click("{rate} Hz")
    expect tab.texts(css("#slowdowns")) == ["1 slowdown, from 0:19.205 for 12.2 s at 16.7 fps."]
  }
}

test "a stutter comes first in the verdict, and the summary still counts the slowdowns" {
  tab = open_with(two_slowdowns())
  expect tab.texts(css("#verdict em, #slowdowns, #position")) == [
    "stutters once",
    "2 slowdowns, the longest from 0:52.805 for 14.4 s at 16.7 fps.",
    "Stutter 1 of 1, at 1:34.440",
  ]
}

test "the verdict counts the slowdowns, and the earliest of the longest is described" {
  tab = open_with(rows_of(4800, "5,20", [(961, 1200, "5,80"), (2401, 2880, "5,40")]))
  expect tab.texts(css("#verdict em, #slowdowns"))
    == ["slows down 2 times", "2 slowdowns, the longest from 0:19.205 for 19.2 s at 12.5 fps."]
}

test "a drop that's too short or too shallow isn't mentioned" {
  for (last, row, expected) in [
    (1008, "5,41", "stutters once"),
    (1008, "5,42", "stutters once; 1 slowdown, from 0:19.205 for 2.0 s at 23.8 fps.; Slowdown"),
    (1200, "5,31", "never stutters"),
    (1200, "5,32", "slows down once; 1 slowdown, from 0:19.205 for 7.7 s at 31.3 fps.; Slowdown"),
  ] {
    tab = open_with(rows_of(2400, "5,20", [(961, last, row)]))
    expect tab.texts(css("#verdict em, #slowdowns, .legend .slowdown")).join("; ") == expected
  }
}

test "a slowdown comes before judder, which is still counted and can still be reached" {
  tab = open_with(rows_of(2400, "5,21", [(961, 1200, "5,60")]), rate: 100)
  tab.type("Other refresh rate", "50")
  tab.press("enter")
  expect tab.texts(css("#verdict em")) == ["slows down once"] and tab.is_visible(css("#judder"))
  expect tab.has_text(css(".finding"), "It also judders. Press J")
}
