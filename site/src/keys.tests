import test_tabs { BrowserTab, css, role, wait }
import ./helpers { open_with, pick, two_spikes, with_a_pattern, with_judder }
import ./rules/helpers as rules { at_50_hz }
import ./rules/hitches { find_hitches }
import ./rules/pace { Pace }
import ./rules/timings
import ./state/commands

with test_tabs

// Presses a key, and lets the close-up come to rest.
fn press(tab: BrowserTab, key: Str) {
  tab.press(key)
  wait(1s)
}

test "each key moves the close-up as the help says" {
  tab = open_with(two_spikes())
  for (key, expected) in [
    ("d", "220.0 ms from 0:00.195"),
    ("w", "110.0 ms from 0:00.250"),
    ("s", "220.0 ms from 0:00.195"),
    ("a", "220.0 ms from 0:00.140"),
    ("n", "180.0 ms from 0:01.140"),
    ("n", "180.0 ms from 0:01.140"),
    ("p", "220.0 ms from 0:00.140"),
    ("0", "2.0 s from 0:00.000"),
    ("l", "220.0 ms from 0:00.140"),
  ] {
    press(tab, key)
    expect tab.texts(css("#span")) == [expected]
  }

  tab.press("r")
  expect tab.is_visible("Stop")
}

test "keys do nothing in a field, or behind the help" {
  tab = open_with(two_spikes())
  tab.press("?")
  expect tab.is_visible(role(:dialog, "How it works"))
  tab.press("n")
  tab.press("escape")
  tab.type("Other refresh rate", "100")
  wait(1s)
  expect tab.texts(css("#span")) == ["220.0 ms from 0:00.140"]
}

// Presses a button by keyboard, or returns false if it can't be pressed.
fn step(tab: BrowserTab, button: Str) -> Bool {
  if not tab.is_visible(button) or tab.is_disabled(button) { return false }
  tab.press_in(button, "enter")
  true
}

fn story(tab: BrowserTab) -> Text { tab.texts(css("#story"))[0] }

test "the keyboard alone can have every hitch explained, whatever it belongs to" {
  set_time_limit(120s)
  text = each(two_spikes(), with_judder())
  tab = open_with(text)
  var stories = Set<Text>()
  for command in commands.all.filter(it => it.id != :help and it.id != :replay) {
    tab.press(command.keys)
    if stories.has(story(tab)) { continue }
    stories.add(story(tab))
    for button in ["Previous hitch", "Next hitch"] {
      while step(tab, button) { stories.add(story(tab)) }
    }
  }

  recording = timings.parse(text).recording
  expect stories.size == find_hitches(at_50_hz(recording), Pace.of(recording)).size
}

test "after a session is picked, the keys look through it and the arrows move to another" {
  set_time_limit(120s)
  tab = open_with("5,8", rate: 60)
  pick(tab, "Session", "Arena shooter, uncapped")
  expect tab.texts(css("#position")) == ["Stutter 3 of 154, at 0:49.250"]
  press(tab, "n")
  expect tab.texts(css("#position")) == ["Stutter 4 of 154, at 0:57.050"]
  press(tab, "p")
  expect tab.texts(css("#position")) == ["Stutter 3 of 154, at 0:49.250"]
  span = tab.texts(css("#span"))
  press(tab, "a")
  expect tab.texts(css("#span")) != span
  tab.press("r")
  expect tab.is_visible("Stop") and tab.value("Session") == "shooter"
  tab.press("down")
  expect tab.value("Session") == "racer"
}

// The session, the close-up, the chosen stutter, the replay and whether the help is open.
fn state(tab: BrowserTab) -> (Text, List<Text>, Bool, Int) {
  shown = tab.texts(css("#verdict, #span, #position"))
  (tab.value("Session"), shown, tab.is_visible("Stop"), tab.count(css("dialog")))
}

test "each key in the help does the same on the list of sessions as it does elsewhere" {
  set_time_limit(180s)
  (on_list, elsewhere) = (open_with(with_a_pattern()), open_with(with_a_pattern()))
  on_list.focus("Session")
  for command in commands.all {
    for key in ["shift+{command.keys}", "{command.keys}"] {
      for tab in [on_list, elsewhere] { tab.press(key) }
      wait(1s)
      expect (key, state(on_list)) == (key, state(elsewhere))
    }
  }
}

test "the page's own fields keep their keys and their short pastes" {
  tab = open_with(with_a_pattern(), rate: 60)
  (field, before) = (each("Other refresh rate", "Hide freezes under"), state(tab))
  tab.paste(field, "10")
  press(tab, "0")
  expect tab.value(field) == "100" and state(tab) == before
}
