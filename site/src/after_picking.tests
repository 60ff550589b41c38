// A list keeps the focus once something has been picked from it.
import test_tabs { BrowserTab, css, role, wait }
import ./helpers { open_with, pasted, preview, with_a_pattern }
import ./state/commands

with test_tabs

fn pick(tab: BrowserTab, list: Str, option: Str) {
  tab.focus(list)
  tab.type(list, option)
  expect tab.is_focused(list)
}

fn press(tab: BrowserTab, key: Str) {
  tab.press(key)
  wait(1s)
}

test "after a session is picked, the keys look through it and the arrows move to another" {
  set_time_limit(120s)
  tab = open_with("5,8", rate: 60)
  pick(tab, "Session", "Arena shooter, uncapped")
  expect tab.texts(css("#position")) == ["Stutter 3 of 154, at 0:49.250"]
  press(tab, "n")
  expect tab.texts(css("#position")) == ["Stutter 4 of 154, at 0:57.050"]
  press(tab, "p")
  expect tab.texts(css("#position")) == ["Stutter 3 of 154, at 0:49.250"]
  span = tab.texts(css("#span"))
  press(tab, "a")
  expect tab.texts(css("#span")) != span
  tab.press("r")
  expect tab.is_visible("Stop") and tab.value("Session") == "shooter"
  tab.press("down")
  expect tab.value("Session") == "racer"
}

test "after a session is picked, a short paste opens the dialog" {
  set_time_limit(120s)
  tab = open_with("5,8")
  pick(tab, "Session", "Arena shooter, uncapped")
  tab.paste("Session", "cpu,gpu\n5,7\n5,7")
  expect tab.is_visible(role(:dialog)) and preview(tab).starts_with("2 frames")
}

test "after a column is picked, a short paste replaces the draft" {
  tab = pasted("cpu,gpu,other\n5,7,9")
  pick(tab, "Graphics column", "other")
  tab.paste("Graphics column", "cpu,gpu\n6,8\n6,8")
  expect tab.value("Timings") == "cpu,gpu\n6,8\n6,8"
}

// The session, the close-up, the chosen stutter, the replay and whether the help is open.
fn state(tab: BrowserTab) -> (Text, List<Text>, Bool, Int) {
  shown = tab.texts(css("#verdict, #span, #position"))
  (tab.value("Session"), shown, tab.is_visible("Stop"), tab.count(css("dialog")))
}

test "each key in the help does the same on the list of sessions as it does elsewhere" {
  set_time_limit(180s)
  (on_list, elsewhere) = (open_with(with_a_pattern()), open_with(with_a_pattern()))
  on_list.focus("Session")
  for command in commands.all {
    for key in ["shift+{command.keys}", "{command.keys}"] {
      for tab in [on_list, elsewhere] { tab.press(key) }
      wait(1s)
      expect (key, state(on_list)) == (key, state(elsewhere))
    }
  }
}

test "a short paste is read from every control that isn't typed in, and left to those that are" {
  set_time_limit(180s)
  tab = pasted("Application,start,cpu,gpu\na,0,5,7\nb,0,5,7")
  var lists = 0
  for step in 1..=14 {
    tab.press("tab")
    if tab.count(css("dialog :focus:not(textarea)")) == 0 { continue }
    (text, earlier) = ("Application,start,cpu,gpu\na,0,5,7\nb,0,5,{step}", tab.value("Timings"))
    is_typed_in = tab.count(css("input[inputmode]:focus")) == 1
    lists += tab.count(css("select:focus"))
    tab.paste(css(":focus"), text)
    expect tab.value("Timings") == (if is_typed_in { earlier } else { text })
    if is_typed_in { tab.type(css(":focus"), "") }
  }

  expect lists == tab.count(css("dialog select"))
}

test "the page's own fields keep their keys and their short pastes" {
  tab = open_with(with_a_pattern(), rate: 60)
  (field, before) = (each("Other refresh rate", "Hide freezes under"), state(tab))
  tab.paste(field, "10")
  press(tab, "0")
  expect tab.value(field) == "100" and state(tab) == before
}
