import test_tabs { BrowserTab, css, open_blank_tab, role, wait }
import ./rules/helpers { minute_of_freezes, recorded, rows_of, spiked }
import ./rules/timings

// Opens the page on these timings, or with none, on the open world. At 50 Hz, a tick comes every 20
// ms.
pub fn open_with(timings_text: Str?, rate: Int = 50, on_phone: Bool = false) -> BrowserTab {
  tab = open_blank_tab()
  if timings_text is some(text) {
    tab.store(:tab, "timings", text)
    tab.store(:tab, "name", "Earlier timings")
  }

  if on_phone {
    tab.add_touch_screen()
    tab.resize(390, 800)
  }

  tab.store(:tab, "rate", "{rate}")
  tab.visit("/")
  tab
}

pub fn set_limit(tab: BrowserTab, typed: Str) {
  tab.type("Hide freezes under", typed)
  tab.press("enter")
}

// A list keeps the focus once something has been picked from it.
pub fn pick(tab: BrowserTab, list: Str, option: Str) {
  tab.focus(list)
  tab.type(list, option)
  expect tab.is_focused(list)
}

pub fn point_along(tab: BrowserTab, selector: Str, share: F64) {
  tab.point_at(css(selector), tab.bounding_box(css(selector)).width * share, 12.0)
}

pub fn click_along(tab: BrowserTab, selector: Str, share: F64) {
  point_along(tab, selector, share)
  tab.pointer_down()
  tab.pointer_up()
  wait(1s)
}

// Opens the dialog on this text, over a session of one frame.
pub fn pasted(text: Str) -> BrowserTab {
  tab = open_with("5,8")
  tab.paste(css("#verdict"), text)
  tab
}

pub fn preview(tab: BrowserTab) -> Text { only_text(tab, "#preview") }

// Opens what's in the dialog, and returns the verdict.
pub fn submit(tab: BrowserTab) -> ignorable Text {
  tab.click("Find stutters")
  only_text(tab, "#verdict")
}

fn only_text(tab: BrowserTab, selector: Str) -> Text {
  texts = tab.texts(css(selector))
  expect texts.size == 1
  texts[0]
}

// The rows of a download, below its header. Chromium drops a tab's eleventh download in quick
// succession, so no test asks for that many.
pub fn downloaded(tab: BrowserTab) -> List<Text> {
  earlier = tab.downloads().size
  tab.click(role(:button, "Download these timings"))
  expect tab.downloads().size == earlier + 1
  text = tab.downloads()[earlier].text()
  rows = rows_in(text)
  expect text == "start_ms,cpu_ms,gpu_ms\n{rows.join("\n")}\n"
  rows
}

// The lines of some timings, below their header.
pub fn rows_in(text: Str) -> List<Text> { text.lines()[1..].map(line => "{line}") }

// Two seconds at 50 fps, whose stages take 5 and 7 ms. The page numbers frames from 1.
// - Frame 11 starts at 200 ms, and takes 55 ms on the processor. Frame 10 stays on screen from 200
//   to 280, and frames 11, 12 and 14 are skipped.
// - Frame 61 starts at 1200 ms, and takes 26 ms in graphics. Frame 60 stays on screen from 1200 to
//   1240, and frame 61 is skipped.
pub fn two_spikes() -> Text { timings.write(spiked(100, [(10, 55, 7), (60, 5, 26)])) }

// The same game for 12 seconds. The processor spikes at each odd second, most of all at 3 seconds,
// and graphics has one larger spike at 4 seconds.
pub fn with_a_pattern() -> Text {
  regular = List.filled_by(6, at => (50 + at * 100, if at == 1 { 40 } else { 20 }, 7))
  timings.write(spiked(600, regular + [(200, 5, 65)]))
}

// The same game with no spikes, but frame 11 starts at 240 ms and not 200, and it never catches up.
pub fn with_a_pause() -> Text {
  timings.write(
    recorded(List.filled_by(30, at => (at * 20 + (if at < 10 { 0 } else { 40 }), 5, 7)))
  )
}

// The same game for 10 seconds. Graphics just misses a tick every half second from 1 second to 5,
// which is judder, except at 3 seconds, where the processor spikes instead.
pub fn with_judder() -> Text {
  timings.write(spiked(500, [(150, 55, 7)] + List.filled_by(9, at => (50 + at * 25, 5, 16))))
}

// 110.5 seconds at 50 fps, except for 25 fps from 19.2 seconds to 28.8, and 16.7 fps from 52.8 to
// 67.2. The processor spikes once, at 94.4.
pub fn two_slowdowns() -> Text {
  rows_of(4800, "5,20", [(961, 1200, "5,40"), (2401, 2640, "5,60"), (4001, 4001, "100,20")])
}

// A minute of a game whose every 250th frame time is long, and then the header again and a footer.
pub fn with_frame_times() -> Text {
  header = "FrameTime,GameThreadTime,RenderThreadTime,GPUTime"
  "{minute_of_freezes(header: header, stages: "5,4,7")}{header}\n[platform],Windows"
}

// A game at 50 fps that has no frames from 4 seconds to 4.06, between those of a steady program.
// Each program's rows have the cells that are given for it on either side of their start.
pub fn with_two_programs(
  seconds: Int = 10,
  header: Str = "Application,CPUStartTime,CPUBusy,GPUBusy\n",
  game: (Str, Str) = ("game.exe", "5,7"),
  steady: (Str, Str) = ("dwm.exe", "1,1"),
) -> Text {
  var text = "{header}"
  for start in 0..seconds * 1000 by 20 {
    if not (4000 <= start <= 4040) { text.add("{game.0},{start},{game.1}\n") }
    text.add("{steady.0},{start + 10},{steady.1}\n")
  }

  text
}
