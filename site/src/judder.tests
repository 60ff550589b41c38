import test_tabs { css, role, wait }
import ./helpers { open_with, with_judder }
import ./rules/helpers as rules { nine_freezes, spiked }
import ./rules/timings

with test_tabs

test "a game at 55 fps has a stutter for each freeze, on a 60 Hz display as on a faster one" {
  tab = open_with(nine_freezes(5500, "18.2"), rate: each(60, 120))
  expect tab.texts(css("#verdict, .group, #listed"))
    == ["Averages 54.5 fps, but stutters 9 times", "Processor: Every 10.1 s ×9", "9 stutters"]
}

test "the small slips of a game at 58 fps make no stutters or patterns of their own" {
  tab = open_with(nine_freezes(5800, "17.2"), rate: 60)
  expect tab.texts(css(".group, #listed")) == ["Processor: Every 10.1 s ×9", "9 stutters"]
}

const is_judder = "judder: the small, frequent slips of a rough stretch."

test "judder is counted in the summary, and is left out of the list but not the totals" {
  tab = open_with(nine_freezes(5500, "18.2"), rate: 60)
  expect tab.texts(css("#judder, #totals dd"))
    == ["496 hitches are {is_judder}", "5,500", "5,500", "0", "550"]
  tab.click(role(:button, "Time"))
  expect tab.texts(css("tbody tr:has(button)"))[0]
    == "0:10.033 Processor 100.0 ms 81.7 ms 6 0 10.1 s"
  tab.click("120 Hz")
  expect not tab.screen().lower_ascii().contains("judder")
}

test "a game that's a little too fast judders by skipping" {
  tab = open_with(nine_freezes(6500, "15.3"), rate: 60)
  expect tab.texts(css("#judder, #totals dd, #listed"))
    == ["522 hitches are {is_judder}", "6,500", "5,968", "532", "45", "9 stutters"]
}

test "a session with judder alone is said to judder, and is never called smooth" {
  first_rate = each(60, 120)
  tab = open_with("5,18.2\n".repeat(5500), rate: first_rate)
  tab.click("60 Hz")
  expect tab.texts(css("#verdict, #judder, .group, #listed"))
    == ["Averages 54.9 fps, but judders", "506 hitches are {is_judder}", "0 stutters"]
  expect not tab.screen().contains("never stutters") and not tab.is_visible("Nothing to fix")

  // At 120 Hz there was no hitch to open on.
  expect tab.is_visible("It judders at this rate") == (first_rate == 120)
}

test "a rough stretch of nothing but spikes has no judder" {
  tab = open_with("5,7")
  rows = List.filled_by(500, at => "{if at > 0 and at % 25 == 0 { 50 } else { 5 }},7")
  tab.paste(css("#verdict"), rows.join("\n"))
  tab.type("Frame cap", "50")
  tab.click("Find stutters")
  expect tab.texts(css(".group, #listed")) == ["Processor: Every 540.0 ms ×19", "19 stutters"]
  expect not tab.screen().lower_ascii().contains("judder")
}

test "one slip among spikes is one hitch of judder" {
  spikes = List.filled_by(8, at => (25 + 25 * at, 30, 7))
  tab = open_with(timings.write(spiked(300, spikes + [(225, 14, 7)])))
  expect tab.texts(css("#judder, #listed")) == ["1 hitch is {is_judder}", "8 stutters"]
}

test "a session with judder alone opens on it, and shows its repeat and its missed deadline" {
  // Frame 15 finishes on the tick at 320 ms, and frame 16 at 341. That recurs every 20 frames.
  tab = open_with("5,21\n".repeat(180))
  expect tab.texts(css(".frozen, .overrun, #position, #headline, #recurrence, #hitch")) == [
    "1 repeat",
    "1.0 ms past its deadline",
    "Judder at 0:00.340",
    "Graphics missed its deadline by 1.0 ms",
    "Judder",
    "Hitch 1 of 9",
  ]
  expect tab.is_disabled("Next stutter")
  tab.click("Next hitch")
  wait(1s)
  expect tab.texts(css(".overrun, #position, #hitch"))
    == ["1.0 ms past its deadline", "Judder at 0:00.760", "Hitch 2 of 9"]
}

test "the close-up shows the frame that judder skips" {
  // Frames 4 and 5 finish at 81 and 100 ms.
  tab = open_with("5,19\n".repeat(200))
  expect tab.texts(css("#position, #headline"))
    == ["Judder at 0:00.100", "Frames finished too close together"]
  expect tab.attribute(css(".skipped:has(.cross)"), "data-frame") == "4"
}

test "judder can be reached without a mouse, in a session that also stutters" {
  tab = open_with(with_judder())
  (pan, position) = each(("a", "Judder at 0:02.520"), ("d", "Judder at 0:03.520"))
  for key in [pan, pan, "j"] { tab.press(key) }
  wait(1s)
  expect tab.texts(css(".overrun, #position")) == ["1.0 ms past its deadline", position]
}
