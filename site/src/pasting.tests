import test_tabs { BrowserTab, css, role }
import ./helpers { downloaded, open_with, pasted, pick, preview, rows_in, submit, two_spikes }
import ./rules/helpers as rules { rows_of }

with test_tabs

const one_frame = "5,8"

// Unlike `pasted`, this goes by the button and the field.
fn open_by_pasting(text: Str) -> BrowserTab {
  tab = open_with(one_frame)
  tab.click("Paste timings")
  tab.paste("Timings", text)
  submit(tab)
  tab
}

test "pasted timings are counted" {
  tab = open_by_pasting(two_spikes())
  expect tab.texts(css("#verdict")) == ["Averages 50.0 fps, but stutters 2 times"]
  expect tab.texts(css("#totals dd")) == ["100", "96", "4", "4"]
}

test "changing the refresh rate leaves the timings as they were pasted" {
  tab = open_by_pasting(two_spikes())
  for rate in ["30 Hz", "240 Hz", "75 Hz"] { tab.click(rate) }
  expect downloaded(tab) == rows_in(two_spikes())
}

test "pasted timings are still there after a look at a generated session" {
  set_time_limit(120s)
  tab = open_by_pasting(two_spikes())
  tab.type("Session", "Puzzle game, smooth")
  expect tab.texts(css("#totals dd"))[0] == "216,000"
  tab.type("Session", "Pasted timings")
  expect tab.texts(css("#totals dd")) == ["100", "96", "4", "4"]
}

test "a mistake is pointed out, and a draft that's left opens nothing and isn't lost" {
  tab = open_with(one_frame)
  tab.click("Paste timings")
  expect tab.is_disabled("Find stutters")
  tab.paste("Timings", "5,8\n5,eight")
  expect preview(tab) == "Line 2 has “eight”, which isn't a time in milliseconds."
  expect tab.is_disabled("Find stutters")
  tab.press("escape")
  expect tab.texts(css("#totals dd")) == ["1", "1", "0", "0"]
  tab.click("Paste timings")
  expect tab.value("Timings") == "5,8\n5,eight"
}

test "a paste anywhere opens the dialog, where a frame cap spaces the frames out" {
  tab = pasted("5,8\n5,8\n5,8")
  expect preview(tab)
    == "3 frames over 29.0 ms, averaging 125.0 fps. No start column was found, so the frames run back to back."
  tab.type("Frame cap", "50")
  expect preview(tab)
    == "3 frames over 53.0 ms, averaging 50.0 fps. No start column was found, so the frame cap placed the frames."
  tab.type("Frame cap", "0")
  expect preview(tab) == "Give a frame cap from 10 to 1000, or leave it blank."
  expect tab.is_disabled("Find stutters")
}

test "a frame that misses the cap's beat waits for the next, as the hint says" {
  tab = pasted("17,7\n".repeat(4))
  tab.type("Frame cap", "60")
  expect preview(tab).contains("averaging 30.0 fps")
  expect tab.screen().contains("A frame that misses one of its beats waits for the next.")
}

test "a whole hour can be pasted, and stays out of the text field" {
  set_time_limit(120s)
  tab = open_by_pasting("5.25,20\n".repeat(180_000))
  expect tab.texts(css("#totals dd")) == ["180,000", "180,000", "0", "0"]
  tab.click("Paste timings")
  expect tab.is_visible("Pasted timings, 1,440 KB")
  tab.click("Remove")
  expect tab.value("Timings") == ""
}

test "a dropped file is opened under its name, unless it isn't text" {
  tab = open_with(one_frame)
  tab.add_file("photo.png", "image/png", [0x89, 0xff, 0xfe])
  tab.add_file("level 2.csv", "text/csv", two_spikes().bytes)
  tab.drop_files(css("#verdict"), ["photo.png"])
  expect preview(tab) == "photo.png isn't UTF-8 text."
  tab.drop_files(role(:dialog), ["level 2.csv"])
  submit(tab)
  expect tab.has_text(css("select"), "level 2.csv") and tab.value("Session") == "own"
  expect tab.texts(css("#totals dd"))[0] == "100"
}

test "a reload keeps the timings and the refresh rate" {
  tab = open_by_pasting(two_spikes())
  tab.click("75 Hz")
  before = tab.texts(css("#verdict, #cadence, #totals, #story"))
  tab.reload()
  expect tab.texts(css("#verdict, #cadence, #totals, #story")) == before
  expect tab.has_text(css("#cadence"), "2.0 s at 75 Hz")
}

test "timings that can't be kept still open, with a warning" {
  tab = open_with(one_frame)
  tab.set_storage_full(true)
  tab.paste(css("#verdict"), two_spikes())
  submit(tab)
  expect tab.texts(css("#totals dd"))[0] == "100"
  expect tab.is_visible("There's no room to keep these timings, so a reload will lose them.")
}

const three_starts = "0,5,7\n20,5,7\n40,5,7"

test "a start column whose name ends in “in ms” places the frames" {
  tab = pasted("CPUStartTimeInMs,MsCPUBusy,MsGPUBusy\n{three_starts}")
  expect preview(tab)
    == "3 frames over 52.0 ms, averaging 50.0 fps. The start column placed the frames. Columns read: "
      + "“CPUStartTimeInMs” for the start, “MsCPUBusy” for the processor and “MsGPUBusy” for graphics."
  expect submit(tab) == "Averages 50.0 fps, and never stutters"
}

test "a start column that isn't understood isn't dropped without a word" {
  tab = pasted("when,cpu,gpu\n{three_starts}")
  names = "Columns read: “cpu” for the processor and “gpu” for graphics."
  expect preview(tab)
    == "3 frames over 26.0 ms, averaging 142.9 fps. No start column was found, so the frames run back to back. {names}"
  tab.type("Frame cap", "50")
  expect preview(tab)
    == "3 frames over 52.0 ms, averaging 50.0 fps. No start column was found, so the frame cap placed the frames. {names}"
}

test "whatever the header and the cap, the preview says what really placed the frames" {
  set_time_limit(120s)

  // Each way of placing these frames gives another rate, which shows which one was used.
  ways = [
    ("50.0 fps", "The start column placed"),
    ("40.0 fps", "The frame-time column placed"),
    ("25.0 fps", "the frame cap placed"),
    ("142.9 fps", "back to back"),
  ]
  tab = open_with(one_frame)
  tab.click("Paste timings")
  headed = ["start", "Start (ms)", "start in ms", "when", "Time", ""].map(
    name => "{name},cpu,gpu\n{three_starts}"
  )
  others: List<Text> = [
    "TimeInSeconds,cpu,gpu\n0,5,7\n0.02,5,7", "FrameTime,cpu,gpu\n25,5,7\n25,5,7", "5,7\n5,7",
    "cpu gpu\n5 7\n5 7",
  ]
  for text in headed + others {
    for cap in ["", "25"] {
      tab.type("Timings", text)
      tab.type("Frame cap", cap)
      said = preview(tab)
      expect ways.any(way => said.contains(way.0))
      for (rate, words) in ways { expect said.contains(rate) == said.contains(words) }
    }
  }
}

test "timings are judged by their own pace, and not by that of the ones that were open before" {
  tab = open_with("5,500\n".repeat(10))
  tab.paste(css("#verdict"), two_spikes())
  expect submit(tab) == "Averages 50.0 fps, but stutters 2 times"
}

test "a header that was typed still names the columns after a long paste under it" {
  tab = open_with(one_frame)
  tab.click("Paste timings")
  tab.type("Timings", "gpu,cpu\n")
  tab.paste("Timings", "20,5\n".repeat(25_000) + "90,5\n")
  submit(tab)
  expect tab.texts(css("#headline")) == ["Graphics missed its deadline by 55.0 ms"]
}

test "a long paste goes where the browser puts a short one, wherever the caret is" {
  set_time_limit(120s)
  keys = each("ctrl+end", "ctrl+a", "up", "up shift+down")
  tab = open_with(one_frame)
  var opened = List<List<Text>>()

  // Blank lines make a paste long without changing what it says.
  for padding in ["", "\n".repeat(100_000)] {
    tab.paste(css("#verdict"), "gpu – ms,cpu – ms\r\n1,2\r\n3,4\r\n")
    tab.press_in("Timings", "ctrl+end")
    for key in keys.words() { tab.press(key) }
    tab.paste("Timings", "5,6\n{padding}")
    submit(tab)
    opened.push(downloaded(tab))
  }

  expect opened[1] == opened[0]
}

test "a long paste isn't joined to the timings that were opened before" {
  tab = open_by_pasting(two_spikes())
  tab.click("Paste timings")
  tab.paste("Timings", "5,20\n".repeat(25_000))
  expect preview(tab).contains("25,000 frames over")
}

// README.md's example.
fn one_slow_frame() -> Text {
  "FrameTime,cpu,gpu\n{rows_of(12, "20,5,7", [(6, 6, "60,45,7")])}"
}

test "twelve frames are enough to find a stutter, and to explain it" {
  tab = pasted(one_slow_frame())
  expect submit(tab) == "Averages 42.3 fps, but stutters once"
  expect tab.texts(css("#totals dd")) == ["12", "12", "0", "2"]
  expect tab.texts(css("#position, #headline"))
    == ["Stutter 1 of 1, at 0:00.120", "The processor missed its deadline by 32.0 ms"]
  expect tab.texts(css("#story"))
    == ["Frame 6 finished 32.0 ms after its tick. The frame before stayed for 3 ticks (60.0 ms)."]
}

test "a reload keeps a generated session open, and the pasted timings in the list" {
  set_time_limit(120s)
  tab = pasted(one_slow_frame())
  submit(tab)
  tab.type("Session", "Puzzle game, smooth")
  tab.reload()
  expect tab.value("Session") == "puzzle"
  expect tab.texts(css("#totals dd"))[..3] == ["216,000", "180,000", "36,000"]
  tab.type("Session", "Pasted timings")
  expect tab.texts(css("#verdict")) == ["Averages 42.3 fps, but stutters once"]
}

test "a long paste over a selection replaces timings that were opened, and joins a cancelled draft" {
  set_time_limit(120s)
  (leave, frames) = each(("Find stutters", "30,000 frames"), ("Cancel", "30,001 frames"))
  tab = pasted("1,2\n3,4\n")
  tab.click(leave)
  tab.click("Paste timings")
  for key in ["ctrl+end", "shift+up"] { tab.press_in("Timings", key) }
  tab.paste("Timings", "6,8\n".repeat(30_000))
  expect preview(tab).starts_with(frames)
}

test "a file that's refused leaves the draft as it was" {
  tab = pasted("5,7\n5,7")
  tab.add_file("photo.png", "image/png", [0x89, 0xff, 0xfe])
  tab.drop_files(role(:dialog), ["photo.png"])
  expect preview(tab) == "photo.png isn't UTF-8 text." and tab.is_disabled("Find stutters")
  tab.click("Cancel")
  tab.click("Paste timings")
  expect tab.value("Timings") == "5,7\n5,7" and preview(tab).starts_with("2 frames")
}

test "a paste keeps its own line ends, unless it's short and lands in the draft's field" {
  set_time_limit(120s)
  (target, padding) = each(("#verdict", 0), ("[aria-label='Frame cap']", 0), ("textarea", 110_000))
  tab = pasted("5,7\n5,7\n5,7\n")
  tab.click("Cancel")
  if target != "#verdict" { tab.click("Paste timings") }
  tab.paste(css(target), "6,8\r6,8" + " ".repeat(padding))
  expect preview(tab) == "Line 1 has a stray quote or line break."
}

test "after a session is picked, a short paste opens the dialog" {
  set_time_limit(120s)
  tab = open_with("5,8")
  pick(tab, "Session", "Arena shooter, uncapped")
  tab.paste("Session", "cpu,gpu\n5,7\n5,7")
  expect tab.is_visible(role(:dialog)) and preview(tab).starts_with("2 frames")
}

test "after a column is picked, a short paste replaces the draft" {
  tab = pasted("cpu,gpu,other\n5,7,9")
  pick(tab, "Graphics column", "other")
  tab.paste("Graphics column", "cpu,gpu\n6,8\n6,8")
  expect tab.value("Timings") == "cpu,gpu\n6,8\n6,8"
}

test "a short paste is read from every control that isn't typed in, and left to those that are" {
  set_time_limit(180s)
  tab = pasted("Application,start,cpu,gpu\na,0,5,7\nb,0,5,7")
  var lists = 0
  for step in 1..=14 {
    tab.press("tab")
    if tab.count(css("dialog :focus:not(textarea)")) == 0 { continue }
    (text, earlier) = ("Application,start,cpu,gpu\na,0,5,7\nb,0,5,{step}", tab.value("Timings"))
    is_typed_in = tab.count(css("input[inputmode]:focus")) == 1
    lists += tab.count(css("select:focus"))
    tab.paste(css(":focus"), text)
    expect tab.value("Timings") == (if is_typed_in { earlier } else { text })
    if is_typed_in { tab.type(css(":focus"), "") }
  }

  expect lists == tab.count(css("dialog select"))
}

test "a second capture gets its own verdict" {
  set_time_limit(120s)
  header = each("cpu,gpu\n", "")
  freezes = List.filled_by(12, at => (250 + 500 * at, 250 + 500 * at, "100.25,16.667"))
  tab = open_with("5,8", rate: 60)
  tab.paste(css("#verdict"), header + rows_of(6000, "5.25,16.667", freezes))
  expect submit(tab) == "Averages 59.4 fps, but stutters 12 times"
  tab.click("Paste timings")
  tab.paste("Timings", header + "5.25,16.667\n".repeat(5000))
  expect preview(tab).starts_with("5,000 frames") and not preview(tab).contains("Left out")
  expect submit(tab) == "Averages 60.0 fps, and never stutters"
}

// Opens the dialog again on a draft that was cancelled.
fn reopened(text: Str) -> BrowserTab {
  tab = pasted(text)
  tab.click("Cancel")
  tab.click("Paste timings")
  tab
}

test "a paste replaces a draft that was cancelled, even after a click in the field" {
  tab = reopened("cpu,gpu\n5,7\n5,7\n")
  tab.click("Timings")
  tab.paste("Timings", "cpu,gpu\n6,8\n6,8\n6,8")
  expect tab.value("Timings") == "cpu,gpu\n6,8\n6,8\n6,8" and preview(tab).starts_with("3 frames")
}

test "a paste of one line is added to the earlier text" {
  tab = reopened("cpu,gpu\n5,7\n5,7\n")
  tab.press_in("Timings", "ctrl+end")
  tab.paste("Timings", "6,8")
  submit(tab)
  expect downloaded(tab) == ["0.000,5.000,7.000", "5.000,5.000,7.000", "12.000,6.000,8.000"]
}

// Spaces make a text as long as this without changing what it says.
fn padded(text: Str, size: Size) -> Text { text + " ".repeat(size) }

// The second is short enough for the field, but not twice over. The third is an attachment.
const paddings: List<Size> = [0, 60_000, 110_000]

test "a capture that's pasted on earlier text is read alone, whatever their sizes and the focus" {
  set_time_limit(120s)
  (leave, focus) = (each("Find stutters", "Cancel"), each("Timings", "Frame cap"))
  tab = open_with("5,8")
  for earlier in paddings {
    for later in paddings {
      tab.paste(css("#verdict"), padded("5,7\n5,7\n5,7\n", earlier))
      tab.click(leave)
      tab.click("Paste timings")
      tab.paste(if tab.is_visible(focus) { focus } else { "Remove" }, padded("6,8\n6,8\n", later))
      expect (earlier, later, tab.texts(css("#first-frames td")).join(" "))
        == (earlier, later, "0.000 6.000 8.000 6.000 6.000 8.000")
      tab.click("Cancel")
    }
  }
}

test "a paste is read alone however its lines end" {
  end = each("\n", "\r\n", "\r")
  tab = reopened("5,7\n5,7\n5,7\n")
  tab.paste("Timings", "6,8{end}6,8")
  expect tab.value("Timings") == "6,8\n6,8" and preview(tab).starts_with("2 frames")
}

test "a paste of one line, over a selection or after an edit goes where the caret is" {
  set_time_limit(120s)
  (keys, text, expected) = each(
    ("ctrl+end", "\n6,8\n\n", "1,2\n3,4\n\n6,8\n\n"),
    ("ctrl+end shift+up", "6,8\n6,8", "1,2\n6,8\n6,8"),
    ("ctrl+end enter", "6,8\n6,8", "1,2\n3,4\n\n6,8\n6,8"),
    ("ctrl+end enter backspace", "6,8\n6,8", "1,2\n3,4\n6,8\n6,8"),
  )
  tab = pasted("1,2\n3,4\n")
  tab.click(each("Find stutters", "Cancel"))
  tab.click("Paste timings")
  for key in keys.words() { tab.press_in("Timings", key) }
  tab.paste("Timings", text)
  expect tab.value("Timings") == expected
}

test "text that has come since the dialog opened isn't earlier text" {
  tab = reopened("5,7\n5,7\n")
  tab.add_file("new.csv", "text/csv", "1,2\n3,4\n".bytes)
  match each("field", "page", "file") {
    "field" => tab.paste("Timings", "1,2\n3,4\n")
    "page" => {
      tab.click("Cancel")
      tab.paste(css("#verdict"), "1,2\n3,4\n")
    }
    else => tab.drop_files(css("#preview"), ["new.csv"])
  }

  tab.press_in("Timings", "ctrl+end")
  tab.paste("Timings", "6,8\n6,8")
  expect tab.value("Timings") == "1,2\n3,4\n6,8\n6,8"
}

test "a choice isn't an edit" {
  tab = reopened("5,7\n5,7\n")
  tab.type("Graphics unit", "µs")
  tab.type("Frame cap", "50")
  tab.paste("Timings", "6,8\n6,8")
  expect tab.value("Timings") == "6,8\n6,8"
}
