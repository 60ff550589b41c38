// What a paste does when the dialog has opened on earlier text.
import test_tabs { BrowserTab, css }
import ./helpers { downloaded, open_with, pasted, preview, submit }
import ./rules/helpers as rules { rows_of }

with test_tabs

test "a second capture gets its own verdict" {
  set_time_limit(120s)
  header = each("cpu,gpu\n", "")
  freezes = List.filled_by(12, at => (250 + 500 * at, 250 + 500 * at, "100.25,16.667"))
  tab = open_with("5,8", rate: 60)
  tab.paste(css("#verdict"), header + rows_of(6000, "5.25,16.667", freezes))
  expect submit(tab) == "Averages 59.4 fps, but stutters 12 times"
  tab.click("Paste timings")
  tab.paste("Timings", header + "5.25,16.667\n".repeat(5000))
  expect preview(tab).starts_with("5,000 frames") and not preview(tab).contains("Left out")
  expect submit(tab) == "Averages 60.0 fps, and never stutters"
}

// Opens the dialog again on a draft that was cancelled.
fn reopened(text: Str) -> BrowserTab {
  tab = pasted(text)
  tab.click("Cancel")
  tab.click("Paste timings")
  tab
}

test "a paste replaces a draft that was cancelled, even after a click in the field" {
  tab = reopened("cpu,gpu\n5,7\n5,7\n")
  tab.click("Timings")
  tab.paste("Timings", "cpu,gpu\n6,8\n6,8\n6,8")
  expect tab.value("Timings") == "cpu,gpu\n6,8\n6,8\n6,8" and preview(tab).starts_with("3 frames")
}

test "a paste of one line is added to the earlier text" {
  tab = reopened("cpu,gpu\n5,7\n5,7\n")
  tab.press_in("Timings", "ctrl+end")
  tab.paste("Timings", "6,8")
  submit(tab)
  expect downloaded(tab) == ["0.000,5.000,7.000", "5.000,5.000,7.000", "12.000,6.000,8.000"]
}

// Spaces make a text as long as this without changing what it says.
fn padded(text: Str, size: Size) -> Text { text + " ".repeat(size) }

// The second is short enough for the field, but not twice over. The third is an attachment.
const paddings: List<Size> = [0, 60_000, 110_000]

test "a capture that's pasted on earlier text is read alone, whatever their sizes and the focus" {
  set_time_limit(120s)
  (leave, focus) = (each("Find stutters", "Cancel"), each("Timings", "Frame cap"))
  tab = open_with("5,8")
  for earlier in paddings {
    for later in paddings {
      tab.paste(css("#verdict"), padded("5,7\n5,7\n5,7\n", earlier))
      tab.click(leave)
      tab.click("Paste timings")
      tab.paste(if tab.is_visible(focus) { focus } else { "Remove" }, padded("6,8\n6,8\n", later))
      expect (earlier, later, tab.texts(css("#first-frames td")).join(" "))
        == (earlier, later, "0.000 6.000 8.000 6.000 6.000 8.000")
      tab.click("Cancel")
    }
  }
}

test "a paste is read alone however its lines end" {
  end = each("\n", "\r\n", "\r")
  tab = reopened("5,7\n5,7\n5,7\n")
  tab.paste("Timings", "6,8{end}6,8")
  expect tab.value("Timings") == "6,8\n6,8" and preview(tab).starts_with("2 frames")
}

test "a paste of one line, over a selection or after an edit goes where the caret is" {
  set_time_limit(120s)
  (keys, text, expected) = each(
    ("ctrl+end", "\n6,8\n\n", "1,2\n3,4\n\n6,8\n\n"),
    ("ctrl+end shift+up", "6,8\n6,8", "1,2\n6,8\n6,8"),
    ("ctrl+end enter", "6,8\n6,8", "1,2\n3,4\n\n6,8\n6,8"),
    ("ctrl+end enter backspace", "6,8\n6,8", "1,2\n3,4\n6,8\n6,8"),
  )
  tab = pasted("1,2\n3,4\n")
  tab.click(each("Find stutters", "Cancel"))
  tab.click("Paste timings")
  for key in keys.words() { tab.press_in("Timings", key) }
  tab.paste("Timings", text)
  expect tab.value("Timings") == expected
}

test "text that has come since the dialog opened isn't earlier text" {
  tab = reopened("5,7\n5,7\n")
  tab.add_file("new.csv", "text/csv", "1,2\n3,4\n".bytes)
  match each("field", "page", "file") {
    "field" => tab.paste("Timings", "1,2\n3,4\n")
    "page" => {
      tab.click("Cancel")
      tab.paste(css("#verdict"), "1,2\n3,4\n")
    }
    else => tab.drop_files(css("#preview"), ["new.csv"])
  }

  tab.press_in("Timings", "ctrl+end")
  tab.paste("Timings", "6,8\n6,8")
  expect tab.value("Timings") == "1,2\n3,4\n6,8\n6,8"
}

test "a choice isn't an edit" {
  tab = reopened("5,7\n5,7\n")
  tab.type("Graphics unit", "µs")
  tab.type("Frame cap", "50")
  tab.paste("Timings", "6,8\n6,8")
  expect tab.value("Timings") == "6,8\n6,8"
}
