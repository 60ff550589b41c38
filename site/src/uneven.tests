import test_tabs { css }
import ./helpers { open_with }
import ./rules/helpers as rules { rows_of }

with test_tabs

test "a steady 52.9 fps runs unevenly at 60 Hz, and never stutters at 144" {
  tab = open_with("5,18.9\n".repeat(5300), rate: 60)
  expect tab.texts(css("#verdict, #judder, #totals dd, #listed"))
    == ["Averages 52.9 fps, but runs unevenly", "5,300", "5,300", "0", "710", "0 stutters"]
  expect not tab.is_visible("Nothing to fix") and not tab.has_text(css("#cadence"), "normal")
  tab.click("144 Hz")
  expect tab.texts(css("#verdict")) == ["Averages 52.9 fps, and never stutters"]
  expect tab.is_visible("Nothing to fix") and tab.has_text(css("#cadence"), "normal")
}

test "the summary says that a game runs unevenly, even if the verdict is worse" {
  (other, verdict) = each(
    ((600, 600, "100,25"), "stutters once"),
    ((481, 720, "5,80"), "slows down once"),
    ((1, 720, "5,21"), "judders"),
  )
  tab = open_with(rows_of(2400, "5,25", [other]))
  expect tab.texts(css("#verdict em")) == [verdict]
  expect tab.has_text(
    css("#cadence"),
    "ticks. The game is slower than its display, so some frames stay twice as long as others.",
  )
}
