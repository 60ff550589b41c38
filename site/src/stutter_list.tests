import test_tabs { css, role }
import ./helpers { open_with, two_spikes, with_a_pattern, with_a_pause }

with test_tabs

test "the list has each stutter's figures, and a row leads to its stutter" {
  tab = open_with(two_spikes())
  expect tab.texts(css("tbody tr:has(button)"))
    == ["0:00.220 Processor 80.0 ms 42.0 ms 3 3 –", "0:01.220 Graphics 40.0 ms 11.0 ms 1 1 –"]
  tab.click("0:01.220")
  expect tab.texts(css("#position, [aria-current='true']"))
    == ["Stutter 2 of 2, at 0:01.220", "0:01.220"]
}

test "the worst come first, unless another order is chosen" {
  tab = open_with(with_a_pattern())
  expect tab.texts(css("tbody button"))[..3] == ["0:04.020", "0:03.020", "0:01.020"]
  tab.click(role(:button, "Time"))
  expect tab.texts(css("tbody button"))[..3] == ["0:01.020", "0:03.020", "0:04.020"]
}

test "a chosen pattern narrows the list" {
  tab = open_with(with_a_pattern())
  tab.click("Processor: Every 2.0 s ×6")
  expect tab.texts(css("tr:has(.row-link) td:last-child")) == List.filled(6, "2.0 s")
  tab.click("Irregular ×1")
  expect tab.texts(css("#listed, tbody button")) == ["1 stutter", "0:04.020"]
  tab.click("List them all")
  expect tab.texts(css("#listed")) == ["7 stutters"]
}

test "a pause repeats a frame and skips none" {
  tab = open_with(with_a_pause())
  expect tab.texts(css("tbody tr:has(button)")) == ["0:00.220 Late start 60.0 ms 32.0 ms 2 0 –"]
}
