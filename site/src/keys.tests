import test_tabs { BrowserTab, css, role, wait }
import ./helpers { open_with, two_spikes, with_judder }
import ./rules/helpers as rules { at_50_hz }
import ./rules/hitches { find_hitches }
import ./rules/pace { Pace }
import ./rules/timings
import ./state/commands

with test_tabs

test "each key moves the close-up as the help says" {
  tab = open_with(two_spikes())
  for (key, expected) in [
    ("d", "220.0 ms from 0:00.195"),
    ("w", "110.0 ms from 0:00.250"),
    ("s", "220.0 ms from 0:00.195"),
    ("a", "220.0 ms from 0:00.140"),
    ("n", "180.0 ms from 0:01.140"),
    ("n", "180.0 ms from 0:01.140"),
    ("p", "220.0 ms from 0:00.140"),
    ("0", "2.0 s from 0:00.000"),
    ("l", "220.0 ms from 0:00.140"),
  ] {
    tab.press(key)
    wait(1s)
    expect tab.texts(css("#span")) == [expected]
  }

  tab.press("r")
  expect tab.is_visible("Stop")
}

test "keys do nothing in a field, or behind the help" {
  tab = open_with(two_spikes())
  tab.press("?")
  expect tab.is_visible(role(:dialog, "How it works"))
  tab.press("n")
  tab.press("escape")
  tab.type("Other refresh rate", "100")
  wait(1s)
  expect tab.texts(css("#span")) == ["220.0 ms from 0:00.140"]
}

// Presses a button by keyboard, or returns false if it can't be pressed.
fn step(tab: BrowserTab, button: Str) -> Bool {
  if not tab.is_visible(button) or tab.is_disabled(button) { return false }
  tab.press_in(button, "enter")
  true
}

fn story(tab: BrowserTab) -> Text { tab.texts(css("#story"))[0] }

test "the keyboard alone can have every hitch explained, whatever it belongs to" {
  set_time_limit(120s)
  text = each(two_spikes(), with_judder())
  tab = open_with(text)
  var stories = Set<Text>()
  for command in commands.all.filter(it => it.id != :help and it.id != :replay) {
    tab.press(command.keys)
    if stories.has(story(tab)) { continue }
    stories.add(story(tab))
    for button in ["Previous hitch", "Next hitch"] {
      while step(tab, button) { stories.add(story(tab)) }
    }
  }

  recording = timings.parse(text).recording
  expect stories.size == find_hitches(at_50_hz(recording), Pace.of(recording)).size
}
