import test_tabs { css, role }
import ./helpers { open_with }
import ./rules/helpers as rules { nine_freezes, spiked }
import ./rules/timings

with test_tabs

test "a game at 55 fps has a stutter for each freeze, on a 60 Hz display as on a faster one" {
  tab = open_with(nine_freezes(5500, "18.2"), rate: each(60, 120))
  expect tab.texts(css("#verdict, .group, #listed"))
    == ["Averages 54.5 fps, but stutters 9 times", "Processor: Every 10.1 s ×9", "9 stutters"]
}

test "the small slips of a game at 58 fps make no stutters or patterns of their own" {
  tab = open_with(nine_freezes(5800, "17.2"), rate: 60)
  expect tab.texts(css(".group, #listed")) == ["Processor: Every 10.1 s ×9", "9 stutters"]
}

const is_judder = "judder: the small, frequent slips of a rough stretch."

test "judder is counted in the summary, and is left out of the list but not the totals" {
  tab = open_with(nine_freezes(5500, "18.2"), rate: 60)
  expect tab.texts(css("#judder, #totals dd"))
    == ["496 hitches are {is_judder}", "5,500", "5,500", "0", "550"]
  tab.click(role(:button, "Time"))
  expect tab.texts(css("tbody tr:has(button)"))[0]
    == "0:10.033 Processor 100.0 ms 81.7 ms 6 0 10.1 s"
  tab.click("120 Hz")
  expect not tab.screen().lower_ascii().contains("judder")
}

test "a game that's a little too fast judders by skipping" {
  tab = open_with(nine_freezes(6500, "15.3"), rate: 60)
  expect tab.texts(css("#judder, #totals dd, #listed"))
    == ["522 hitches are {is_judder}", "6,500", "5,968", "532", "45", "9 stutters"]
}

test "a session with judder alone is said to judder, and is never called smooth" {
  tab = open_with("5,18.2\n".repeat(5500), rate: each(60, 120))
  tab.click("60 Hz")
  expect tab.texts(css("#verdict, #judder, .group, #listed"))
    == ["Averages 54.9 fps, but judders", "506 hitches are {is_judder}", "0 stutters"]
  expect not tab.screen().contains("never stutters") and not tab.is_visible("Nothing to fix")
}

test "a rough stretch of nothing but spikes has no judder" {
  tab = open_with("5,7")
  rows = List.filled_by(500, at => "{if at > 0 and at % 25 == 0 { 50 } else { 5 }},7")
  tab.paste(css("#verdict"), rows.join("\n"))
  tab.type("Frame cap", "50")
  tab.click("Find stutters")
  expect tab.texts(css(".group, #listed")) == ["Processor: Every 540.0 ms ×19", "19 stutters"]
  expect not tab.screen().lower_ascii().contains("judder")
}

test "one slip among spikes is one hitch of judder" {
  spikes = List.filled_by(8, at => (25 + 25 * at, 30, 7))
  tab = open_with(timings.write(spiked(300, spikes + [(225, 14, 7)])))
  expect tab.texts(css("#judder, #listed")) == ["1 hitch is {is_judder}", "8 stutters"]
}
