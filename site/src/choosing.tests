import test_tabs { BrowserTab, css }
import ./helpers { downloaded, pasted, preview, submit, with_frame_times }

with test_tabs

const asks_for_columns = "Choose the columns that have the times."
const unnamed_capture = "# build 4411, \"beta\nwhen;sim;draw\n2,5;5;7\n2,52;6;8"

fn choose_stages(tab: BrowserTab, cpu: Str, gpu: Str) {
  tab.type("Processor column", cpu)
  tab.type("Graphics column", gpu)
}

fn choose_unnamed(tab: BrowserTab) {
  choose_stages(tab, "sim", "draw")
  tab.type("Frames placed by", "A start column")
  expect preview(tab) == asks_for_columns
  tab.type("Start column", "when")
  tab.type("Start unit", "seconds")
}

fn opened_rows(tab: BrowserTab) -> List<Text> {
  submit(tab)
  downloaded(tab)
}

test "columns whose names aren't understood are chosen, each with its unit" {
  tab = pasted(unnamed_capture)
  expect preview(tab) == asks_for_columns and tab.is_disabled("Find stutters")
  choose_unnamed(tab)
  expect preview(tab).ends_with("Left out: 1 line above the table.")
  tab.type("Start unit", "ms")
  expect preview(tab).ends_with("Are the starts in milliseconds?")
  tab.type("Start unit", "seconds")
  expect opened_rows(tab) == ["0.000,5.000,7.000", "20.000,6.000,8.000"]
}

test "a choice that's cancelled leaves the open session alone" {
  tab = pasted(unnamed_capture)
  choose_unnamed(tab)
  rows = opened_rows(tab)
  tab.click("Paste timings")
  choose_stages(tab, "draw", "sim")
  tab.click("Cancel")
  expect downloaded(tab) == rows
}

test "three columns with no header wait for a choice" {
  tab = pasted("1,5,8\n2,5,8")
  expect preview(tab) == asks_for_columns
  expect tab.texts(css("#first-line small")) == ["There's no header. The first row is 1,5,8"]
  choose_stages(tab, "Column 2 (5)", "Column 3 (8)")
  expect submit(tab) == "Averages 125.0 fps, and never stutters"
}

test "in a table that's too wide to list, a column is chosen by its number" {
  tab = pasted("1,".repeat(2000) + "5,7")
  for (label, number) in [("Processor", "2001"), ("Graphics", "2003"), ("Graphics", "2002")] {
    expect preview(tab) == asks_for_columns
    tab.type("{label} column", number)
    tab.press("tab")
  }

  expect opened_rows(tab) == ["0.000,5.000,7.000"]
}

test "with neither kind of column, frames run back to back or at the cap" {
  tab = pasted(with_frame_times())
  tab.type("Frames placed by", "Neither")
  tab.type("Frame cap", "30")
  expect preview(tab)
    .contains("30.0 fps. You chose neither kind of column, so the frame cap placed")
  tab.type("Frame cap", "")
  expect submit(tab) == "Averages 142.9 fps, and never stutters"
}

test "a name that's understood brings its unit, and its kind of column finds it" {
  tab = pasted("start,frame_time_us,cpu,gpu_ns,other\n0,25000,5,7000000,9\n20,25000,5,7000000,9")
  tab.type("Frames placed by", "A frame-time column")
  choose_stages(tab, "gpu_ns", "cpu")
  expect opened_rows(tab) == ["0.000,7.000,5.000", "25.000,7.000,5.000"]
}

const two_headers = "os,cpu,gpu\nLinux,Ryzen,Radeon\n\nfps,busy,draw\n50,5,7"

test "another line can be picked for the table to begin at" {
  tab = pasted(two_headers)
  expect tab.attribute("Table begins at line", "placeholder") == "1"
  for typed in ["0", "6", "x"] {
    tab.type("Table begins at line", typed)
    expect preview(tab) == "Give a line from 1 to 5, or leave it blank."
  }

  tab.type("Table begins at line", each("3", "4"))
  expect tab.texts(css("#first-line small")) == ["The header is fps,busy,draw"]
  choose_stages(tab, "busy", "draw")
  expect preview(tab).ends_with("Left out: 2 lines above the table.")
  expect opened_rows(tab) == ["0.000,5.000,7.000"]
}

test "a line can be picked even if the first has a stray quote, or every line starts with #" {
  (text, refusal) = each(
    ("\"title\n5,7", "Line 1 has a stray quote or line break."),
    ("# title\n#1,5,7", "There are no frames here yet."),
  )
  tab = pasted(text)
  expect preview(tab) == refusal
  tab.type("Table begins at line", "2")
  expect tab.has_text(css("#first-line"), "There's no header.")
}

const same_header = "when;sim;draw\n9;4;6\n9,03;4;6"

test "choices carry over to the next text with the same header, until a reload" {
  tab = pasted(unnamed_capture)
  choose_unnamed(tab)
  submit(tab)
  tab.paste(css("#verdict"), same_header)
  expect opened_rows(tab) == ["0.000,4.000,6.000", "30.000,4.000,6.000"]
  tab.reload()
  tab.paste(css("#verdict"), same_header)
  expect preview(tab) == asks_for_columns
}

test "other text starts afresh, and doesn't make the page forget" {
  tab = pasted(unnamed_capture)
  choose_unnamed(tab)
  for other in ["when;draw;sim\n9;4;6", "9;4;6"] {
    tab.type("Timings", other)
    expect preview(tab) == asks_for_columns
  }

  tab.type("Timings", "")
  tab.paste("Timings", same_header)
  expect opened_rows(tab) == ["0.000,4.000,6.000", "30.000,4.000,6.000"]
}

test "a picked program carries over only to timings that have it" {
  header = "Application,cpu,gpu\n"
  tab = pasted("{header}a,5,7\nb,1,1")
  tab.click("b, 1 row")
  tab.type("Timings", "{header}a,5,7\nc,1,1")
  expect tab.is_disabled("Find stutters") and not tab.is_checked("c, 1 row")
  tab.type("Timings", "{header}b,2,3\na,5,7")
  expect tab.is_checked("b, 1 row") and opened_rows(tab) == ["0.000,2.000,3.000"]
}

test "a picked line carries over to wherever its header is, until it's taken back" {
  tab = pasted(two_headers)
  tab.type("Table begins at line", "4")
  choose_stages(tab, "busy", "draw")
  tab.type("Timings", "cpu,gpu\n5,7\n5,7\n5,7")
  expect tab.value("Table begins at line") == "" and preview(tab).starts_with("3 frames")
  tab.type("Timings", "v2\n{two_headers}")
  expect tab.value("Table begins at line") == "5" and preview(tab).starts_with("1 frame")
  tab.type("Table begins at line", "")
  tab.type("Timings", two_headers)
  expect tab.texts(css("#first-line small")) == ["The header is os,cpu,gpu"]
}

test "a table with no header keeps its choices while it's typed in, and no other gets them" {
  tab = pasted("title\n1,5,8")
  tab.type("Table begins at line", "2")
  choose_stages(tab, "Column 2 (5)", "Column 3 (8)")
  tab.type("Timings", "title\n1,5,8\n2,5,8")
  expect preview(tab).starts_with("2 frames")
  tab.click("Cancel")
  tab.paste(css("#verdict"), each("title\n1,5,8\n9,9,9", "1,5,8\n9,9,9"))
  expect tab.value("Table begins at line") == "" and preview(tab) == asks_for_columns
}

test "nothing that someone does at random breaks the dialog" {
  set_time_limit(120s)
  pasted("title\nApplication,FrameTime,cpu,gpu\na,20,5,7\nb,9,1,1\na,30,6,8").run_random_steps(40)
}
