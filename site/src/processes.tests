import test_tabs { BrowserTab, css }
import ./helpers { pasted, preview, submit, with_two_programs }

with test_tabs

const header = "Application,ProcessID,CPUStartTime,CPUBusy,GPUBusy\n"
const first = "game.exe (1204), 497 rows"
const second = "game.exe (5560), 500 rows"
const asks_for_a_pick = "These timings are from several programs. Pick one."

// Two copies of a game at 50 fps. The first has no frames from 4 seconds to 4.06.
fn two_copies() -> Text {
  with_two_programs(
    header: header,
    game: ("game.exe,1204", "3,4"),
    steady: ("game.exe,5560", "3,4"),
  )
}

fn listed(tab: BrowserTab) -> List<Text> { tab.texts(css("#programs label")) }

test "two copies of a game are two programs, each with its own verdict" {
  tab = pasted(two_copies())
  expect listed(tab) == [first, second]
  expect preview(tab) == asks_for_a_pick and tab.is_disabled("Find stutters")
  tab.click(first)
  expect preview(tab).ends_with("Left out: 500 lines from other programs.")
  expect submit(tab) == "Averages 49.7 fps, but stutters once"
  expect tab.texts(css(".row-link, .freeze")) == ["0:04.020", "80.0 ms"]
  tab.click("Paste timings")
  tab.click(second)
  expect submit(tab) == "Averages 50.0 fps, and never stutters"
}

test "an only process needs no pick, whichever was picked before" {
  tab = pasted(two_copies())
  tab.click(first)
  rows = two_copies().lines().filter(line => line.starts_with("game.exe,5560,")).join("\n")
  tab.paste(first, header + rows)
  expect listed(tab).is_empty() and preview(tab).starts_with("500 frames")
}

test "a damaged row gets all of its application's processes refused" {
  tab = pasted(two_copies().replace("game.exe,5560,9990,3,4\n", "game.exe,55"))
  expect listed(tab) == [first, "game.exe (5560), 499 rows"]
  for program in listed(tab) {
    tab.click(program)
    expect preview(tab) == "Line 998 has 2 values, but should have 5."
  }
}

test "a process is remembered by its ID, and an application with just one by its name" {
  tab = pasted("{header}a,1,0,3,4\na,,0,3,4\nb,7,0,3,4")
  expect listed(tab) == ["a (1), 1 row", "a (no ID), 1 row", "b, 1 row"]
  tab.click("b, 1 row")
  tab.type("Timings", "{header}a,1,0,3,4\nb,8,0,3,4")
  expect tab.is_checked("b, 1 row") and preview(tab).starts_with("1 frame")
  tab.type("Timings", "{header}b,7,0,3,4\nb,8,0,3,4")
  expect preview(tab) == asks_for_a_pick
  tab.click("b (8), 1 row")
  tab.type("Timings", "{header}b,9,0,3,4\nb,8,0,3,4")
  expect tab.is_checked("b (8), 1 row") and preview(tab).starts_with("1 frame")
  tab.type("Timings", "{header}a,8,0,3,4\nb,9,0,3,4")
  expect preview(tab) == asks_for_a_pick
}
