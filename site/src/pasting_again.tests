// What a paste does when the dialog has opened on earlier text.
import test_tabs { BrowserTab, css }
import ./helpers { downloaded, open_with, pasted, preview, submit }
import ./rules/helpers as rules { rows_of }

with test_tabs

test "a second capture gets its own verdict" {
  set_time_limit(120s)
  header = each("cpu,gpu\n", "")
  freezes = List.filled_by(12, at => (250 + 500 * at, 250 + 500 * at, "100.25,16.667"))
  tab = open_with("5,8", rate: 60)
  tab.paste(css("#verdict"), header + rows_of(6000, "5.25,16.667", freezes))
  expect submit(tab) == "Averages 59.4 fps, but stutters 12 times"
  tab.click("Paste timings")
  tab.paste("Timings", header + "5.25,16.667\n".repeat(5000))
  expect preview(tab).starts_with("5,000 frames") and not preview(tab).contains("Left out")
  expect submit(tab) == "Averages 60.0 fps, and never stutters"
}

// Opens the dialog again on a draft that was cancelled.
fn reopened(text: Str) -> BrowserTab {
  tab = pasted(text)
  tab.click("Cancel")
  tab.click("Paste timings")
  tab
}

test "a paste replaces a draft that was cancelled, even after a click in the field" {
  tab = reopened("cpu,gpu\n5,7\n5,7\n")
  tab.click("Timings")
  tab.paste("Timings", "cpu,gpu\n6,8\n6,8\n6,8")
  expect tab.value("Timings") == "cpu,gpu\n6,8\n6,8\n6,8" and preview(tab).starts_with("3 frames")
}

test "a paste of one line is added to the earlier text" {
  tab = reopened("cpu,gpu\n5,7\n5,7\n")
  tab.press_in("Timings", "ctrl+end")
  tab.paste("Timings", "6,8")
  _ = submit(tab)
  expect downloaded(tab) == ["0.000,5.000,7.000", "5.000,5.000,7.000", "12.000,6.000,8.000"]
}
