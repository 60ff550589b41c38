import test_tabs { BrowserTab, css, role }
import ./helpers { downloaded, pasted, preview, submit, with_frame_times, with_two_programs }

with test_tabs

fn first_frames(tab: BrowserTab) -> List<Text> {
  tab.texts(css("#first-frames td")).chunks(3).map(row => row.join(" "))
}

test "frame times place the frames, whatever the cap, and a repeated header ends the table" {
  set_time_limit(120s)
  tab = pasted(with_frame_times())
  tab.type("Frame cap", each("", "30"))
  expect preview(tab)
    == "3,000 frames over 60.7 s, averaging 49.5 fps. The frame-time column "
      + "placed the frames. Columns read: “FrameTime” for the frame time, “GameThreadTime” for the "
      + "processor and “GPUTime” for graphics. Left out: 2 lines after the table."
  expect submit(tab) == "Averages 49.5 fps, but stutters 11 times"
  expect tab.texts(css(".group")) == ["Late start: Every 5.1 s ×11"]
  expect tab.texts(css(".row-link"))[0] == "0:05.020"
  expect tab.texts(css(".freeze")) == List.filled(11, "80.0 ms")
}

// Twenty frames whose graphics time is missing from rows 1 and 10, and from row 15 if that's given.
fn with_gaps(fifteenth: Str = "7") -> Text {
  others = [(1, "NA"), (2, "8"), (9, "9"), (10, ""), (15, fifteenth)]
  rows = List.filled_by(20, at => {
    "{at * 20},5,{others.first_where(other => other.0 == at + 1)?.1 else "7"}\n"
  })

  "start,cpu,gpu\n{rows.join("")}"
}

const two_filled = "2 missing times were filled in."

test "missing times are filled in and counted, and the count outlasts a reload and a download" {
  set_time_limit(120s)
  tab = pasted(with_gaps())
  expect preview(tab).ends_with(two_filled)
  expect first_frames(tab) == ["0.000 5.000 ≈ 8.000", "20.000 5.000 8.000", "40.000 5.000 7.000"]
  expect submit(tab) == "Averages 50.1 fps, and never stutters"
  expect tab.texts(css("#filled")) == [two_filled]
  rows = downloaded(tab)
  expect rows.filter(row => row.contains("NA")) == ["0.000,5.000,NA", "180.000,5.000,NA"]

  tab.reload()
  expect tab.texts(css("#filled")) == [two_filled] and downloaded(tab) == rows

  tab.paste(css("#verdict"), tab.downloads()[0].text())
  expect submit(tab) == "Averages 50.1 fps, and never stutters"
  expect tab.texts(css("#filled")) == [two_filled] and downloaded(tab) == rows
}

test "no other session takes over the count of times that were filled in" {
  set_time_limit(120s)
  tab = pasted(with_gaps())
  submit(tab)
  tab.type("Session", "Puzzle game, smooth")
  expect tab.count(css("#filled")) == 0 and not downloaded(tab)[0].contains("NA")
  tab.type("Session", "Pasted timings")
  expect tab.texts(css("#filled")) == [two_filled]
  tab.paste(css("#verdict"), "5,7")
  submit(tab)
  expect tab.count(css("#filled")) == 0
}

test "too many missing times are refused, and so is a missing start" {
  tab = pasted(with_gaps(fifteenth: "NA"))
  expect preview(tab)
    == "The graphics time is missing from 3 of 20 frames. At most a tenth can be filled in."
  expect tab.is_disabled("Find stutters")
  tab.type("Timings", with_gaps().replace("\n40,", "\nNA,"))
  expect preview(tab) == "Line 4 has no start, and that can't be filled in."
}

test "nothing opens until one of several programs is picked" {
  tab = pasted(with_two_programs())
  expect tab.texts(css("#programs label")) == ["game.exe, 497 rows", "dwm.exe, 500 rows"]
  expect preview(tab) == "These timings are from several programs. Pick one."
  expect tab.is_disabled("Find stutters")
  tab.click("dwm.exe, 500 rows")
  expect preview(tab).ends_with("Left out: 497 lines from other programs.")
  expect submit(tab) == "Averages 50.0 fps, and never stutters"
}

test "a mistake in one program's times gets only that one refused" {
  cell = each("1", "oops")
  tab = pasted(with_two_programs().replace("dwm.exe,10,1,", "dwm.exe,10,{cell},"))
  tab.click("dwm.exe, 500 rows")
  expect (preview(tab) == "Line 3 has “oops”, which isn't a time in milliseconds.") == (cell != "1")
  tab.click("game.exe, 497 rows")
  expect preview(tab).ends_with("Left out: 500 lines from other programs.")
  expect submit(tab) == "Averages 49.7 fps, but stutters once"
  expect tab.texts(css(".row-link, .freeze")) == ["0:04.020", "80.0 ms"]
}

test "an hour of two programs that's dropped as a file offers the same choices" {
  set_time_limit(180s)
  tab = pasted("5,7")
  tab.add_file("hour.csv", "text/csv", with_two_programs(seconds: 3600).bytes)
  tab.drop_files(role(:dialog), ["hour.csv"])
  expect tab.texts(css("#programs label")) == ["game.exe, 179,997 rows", "dwm.exe, 180,000 rows"]
  tab.click("game.exe, 179,997 rows")
  expect ["Processor", "Graphics", "Start"].map(label => tab.value("{label} column"))
    == ["3", "4", "2"]
  expect first_frames(tab) == ["0.000 5.000 7.000", "20.000 5.000 7.000", "40.000 5.000 7.000"]
  expect preview(tab).starts_with("179,997 frames")
  expect preview(tab).ends_with("Left out: 180,000 lines from other programs.")
  expect submit(tab) == "Averages 50.0 fps, but stutters once"
}

test "the first frames are shown as they're read, and not while they're refused" {
  tab = pasted(
    "start_ns,cpu_us,GPU time in seconds\n1799400000000000000,5000,0.007\n1799400000016667000,5200.6,0.0071"
  )
  expect first_frames(tab) == ["0.000 5.000 7.000", "16.667 5.201 7.100"]
  tab.type("Graphics unit", "ms")
  expect first_frames(tab) == ["0.000 5.000 0.007", "16.667 5.201 0.007"]
  tab.type("Processor unit", "ms")
  expect first_frames(tab).is_empty()
}

test "the dialog fits a phone, however long the names are" {
  long = "x".repeat(200)
  tab = pasted(
    "Application,start,cpu,gpu,{long}\na,0,5,NA,1\n{long},0,1,1,1\n" + "a,9000,5,7,1\n".repeat(9)
  )
  tab.resize(340, 640)
  tab.click("a, 10 rows")
  expect first_frames(tab).size == 3
  for part in ["html", "dialog", "form", "#programs", "#first-frames > div"] {
    expect not tab.overflows_horizontally(css(part))
  }

  expect submit(tab).starts_with("Averages")
}

test "the preview counts each kind of line that's left out" {
  header = "Application,FrameTime,cpu,gpu"
  rows = "a,20,5,7\nb,100,1,1\na,30,6,8\nb,100,1,NA\na,20,5,7"
  tab = pasted("Captured on Friday\n{header}\n{rows}")
  tab.click("a, 3 rows")
  expect preview(tab).ends_with("Left out: 1 line above the table and 2 lines from other programs.")
  tab.type("Timings", "{header}\n{rows}\n,,,\n\n{header}")
  expect preview(tab)
    .ends_with("2 lines from other programs, 1 line of empty cells and 1 line after the table.")
  submit(tab)
  expect downloaded(tab) == ["0.000,5.000,7.000", "20.000,6.000,8.000", "50.000,5.000,7.000"]
}

test "the help explains how a capture is opened" {
  tab = pasted("5,7")
  tab.click("Cancel")
  tab.click("How it works")
  expect tab.is_visible("Opening a capture") and tab.has_text(role(:dialog), "That's a guess")
}

test "a program or a column with a blank name is still offered" {
  tab = pasted("Application,,cpu,gpu\n,1,5,7\na,2,6,8")
  expect tab.texts(css("#programs label")) == ["No name, 1 row", "a, 1 row"]
  expect tab.texts(css("[aria-label='Processor column'] option"))
    == ["Application", "Column 2", "cpu", "gpu"]
  tab.click("No name, 1 row")
  expect first_frames(tab) == ["0.000 5.000 7.000"]
  expect preview(tab).ends_with("Left out: 1 line from other programs.")
}
