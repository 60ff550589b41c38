import test_tabs { css }
import ./helpers { open_with }

with test_tabs

test "a steady 52.9 fps runs unevenly at 60 Hz, and never stutters at 144" {
  tab = open_with("5,18.9\n".repeat(5300), rate: 60)
  expect tab.texts(css("#verdict, #judder, #totals dd, #listed"))
    == ["Averages 52.9 fps, but runs unevenly", "5,300", "5,300", "0", "710", "0 stutters"]
  expect not tab.is_visible("Nothing to fix") and not tab.has_text(css("#cadence"), "normal")
  tab.click("144 Hz")
  expect tab.texts(css("#verdict")) == ["Averages 52.9 fps, and never stutters"]
  expect tab.is_visible("Nothing to fix") and tab.has_text(css("#cadence"), "normal")
}
