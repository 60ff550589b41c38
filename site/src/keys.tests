import test_tabs { css, role, wait }
import ./helpers { open_with, two_spikes }

with test_tabs

test "each key moves the close-up as the help says" {
  tab = open_with(two_spikes())
  for (key, expected) in [
    ("d", "220.0 ms from 0:00.195"),
    ("w", "110.0 ms from 0:00.250"),
    ("s", "220.0 ms from 0:00.195"),
    ("a", "220.0 ms from 0:00.140"),
    ("n", "180.0 ms from 0:01.140"),
    ("n", "180.0 ms from 0:01.140"),
    ("p", "220.0 ms from 0:00.140"),
    ("0", "2.0 s from 0:00.000"),
    ("l", "220.0 ms from 0:00.140"),
  ] {
    tab.press(key)
    wait(1s)
    expect tab.texts(css("#span")) == [expected]
  }

  tab.press("r")
  expect tab.is_visible("Stop")
}

test "keys do nothing in a field, or behind the help" {
  tab = open_with(two_spikes())
  tab.press("?")
  expect tab.is_visible(role(:dialog, "How it works"))
  tab.press("n")
  tab.press("escape")
  tab.type("Other refresh rate", "100")
  wait(1s)
  expect tab.texts(css("#span")) == ["220.0 ms from 0:00.140"]
}
