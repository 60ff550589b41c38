// A list keeps the focus once something has been picked from it.
import test_tabs { BrowserTab, css, open_tab, role, wait }
import ./helpers { open_with, pasted, preview, two_spikes }

with test_tabs

fn pick(tab: BrowserTab, list: Str, option: Str) {
  tab.focus(list)
  tab.type(list, option)
  expect tab.is_focused(list)
}

fn press(tab: BrowserTab, key: Str) {
  tab.press(key)
  wait(1s)
}

test "after a session is picked, the keys look through it and the arrows move to another" {
  set_time_limit(120s)
  tab = open_with("5,8", rate: 60)
  pick(tab, "Session", "Arena shooter, uncapped")
  expect tab.texts(css("#position")) == ["Stutter 3 of 154, at 0:49.250"]
  press(tab, "n")
  expect tab.texts(css("#position")) == ["Stutter 4 of 154, at 0:57.050"]
  press(tab, "p")
  expect tab.texts(css("#position")) == ["Stutter 3 of 154, at 0:49.250"]
  span = tab.texts(css("#span"))
  press(tab, "a")
  expect tab.texts(css("#span")) != span
  tab.press("r")
  expect tab.is_visible("Stop") and tab.value("Session") == "shooter"
  tab.press("down")
  expect tab.value("Session") == "racer"
}

test "after a session is picked, a short paste opens the dialog" {
  set_time_limit(120s)
  tab = open_with("5,8")
  pick(tab, "Session", "Arena shooter, uncapped")
  tab.paste("Session", "cpu,gpu\n5,7\n5,7")
  expect tab.is_visible(role(:dialog)) and preview(tab).starts_with("2 frames")
}

test "after a column is picked, a short paste replaces the draft" {
  tab = pasted("cpu,gpu,other\n5,7,9")
  pick(tab, "Graphics column", "other")
  tab.paste("Graphics column", "cpu,gpu\n6,8\n6,8")
  expect tab.value("Timings") == "cpu,gpu\n6,8\n6,8"
}
