import test_tabs { BrowserTab, css }
import ./helpers { open_with }
import ./rules/helpers as rules { nine_freezes }

with test_tabs

test "a game at 55 fps has a stutter for each freeze, on a 60 Hz display as on a faster one" {
  tab = open_with(nine_freezes(5500, "18.2"), rate: each(60, 120))
  expect tab.texts(css("#verdict, .group, #listed"))
    == ["Averages 54.5 fps, but stutters 9 times", "Processor: Every 10.1 s ×9", "9 stutters"]
}

test "the small slips of a game at 58 fps make no stutters or patterns of their own" {
  tab = open_with(nine_freezes(5800, "17.2"), rate: 60)
  expect tab.texts(css(".group, #listed")) == ["Processor: Every 10.1 s ×9", "9 stutters"]
}
