import test_tabs { css, open_tab }
import ./helpers { open_with, two_spikes, with_a_pause }
import ./rules/helpers as rules { recorded, spiked }
import ./rules/timings

with test_tabs

test "a session opens on its worst stutter, and says what the processor did" {
  // The processor has to be done by 213 ms to leave graphics 7 ms, and is done at 255.
  tab = open_with(two_spikes())
  expect tab.texts(css("#position, #headline, #story, #stages li, #recurrence")) == [
    "Stutter 1 of 2, at 0:00.220",
    "The processor missed its deadline by 42.0 ms",
    "Frame 11 finished 42.0 ms after its tick. The frame before stayed for 4 ticks (80.0 ms), and then 2 frames were skipped.",
    "Processor 55.0 ms (usually 5.0 ms) +42.0 ms",
    "Graphics 7.0 ms (usually 7.0 ms) no delay",
    "Irregular",
  ]
}

test "stepping goes through a stutter's hitches and on to the next stutter, and stops at the ends" {
  tab = open_with(two_spikes())
  expect tab.is_disabled("Previous stutter") and tab.is_disabled("Previous hitch")
  tab.click("Next hitch")
  expect tab.texts(css("#story, #hitch")) == [
    "No deadline was missed, but 1 frame was skipped because frame 15 was ready by the same tick.",
    "Hitch 2 of 2",
  ]
  tab.click("Next stutter")
  expect tab.texts(css("#headline")) == ["Graphics missed its deadline by 11.0 ms"]
  expect tab.is_disabled("Next stutter")
  tab.click("Previous stutter")
  expect tab.texts(css("#position")) == ["Stutter 1 of 2, at 0:00.220"]
}

test "when both stages are slow, each has its share" {
  // The processor is done at 216 ms and not 212.3, and graphics at 246 and not 220.
  tab = open_with(timings.write(spiked(50, [(10, 16, 30)])))
  expect tab.texts(css("#headline, #stages b"))
    == ["Graphics missed its deadline by 26.0 ms", "+3.7 ms", "+22.3 ms"]
}

test "a pause between frames is blamed on neither stage" {
  tab = open_with(with_a_pause())
  expect tab.texts(css("#headline, #stages b"))
    == ["The game started a frame late by 32.0 ms", "+32.0 ms"]
}

test "the same frame stays chosen as the refresh rate changes" {
  tab = open_with(two_spikes())
  tab.click("Next stutter")

  // At 30 Hz, frame 61 is due by 1233 ms and finishes at 1231. At 120 Hz, it's due by 1225.
  tab.click("30 Hz")
  expect tab.is_visible("No stutter here at this rate")
  tab.click("120 Hz")
  expect tab.texts(css("#headline")) == ["Graphics missed its deadline by 6.0 ms"]
}

test "a stutter that recurs says so, and a smooth session has nothing to explain" {
  set_time_limit(120s)
  tab = open_tab("/")
  expect tab.texts(css("#recurrence")) == ["Recurs every 5 min"]
  tab.type("Session", "Puzzle game, smooth")
  expect tab.is_visible("Nothing to fix") and tab.is_disabled("Next stutter")
}

test "each stage's meter compares its time with the slower stage's" {
  tab = open_with(two_spikes())
  full = tab.bounding_boxes(css(".meter"))[0]
  expect tab.bounding_boxes(css(".took")).map(box => (55.0 * box.width / full.width).round())
    == [55.0, 7.0]
  expect tab.bounding_boxes(css(".usual"))
      .map(box => (55.0 * (box.x - full.x) / full.width).round())
    == [5.0, 7.0]
}

test "a late frame is judged by its own stretch's usual times, and those are the ones shown" {
  // From frame 241 on, the stages take 3 and 10 ms. That frame starts at 4800 ms and is due by
  // 4820, so the processor has until 4809, and is done at 4830.
  rows = List.filled_by(480, at => {
    (cpu, gpu) = if at < 240 { (5, 7) } else if at == 240 { (30, 12) } else { (3, 10) }
    (at * 20 + (if at > 240 { 40 } else { 0 }), cpu, gpu)
  })

  tab = open_with(timings.write(recorded(rows)))
  expect tab.texts(css("#headline, #stages li")) == [
    "The processor missed its deadline by 21.0 ms",
    "Processor 30.0 ms (usually 3.0 ms) +21.0 ms",
    "Graphics 12.0 ms (usually 10.0 ms) +1.0 ms",
  ]
  expect tab.texts(css("tbody tr:has(button)")) == ["0:04.820 Processor 60.0 ms 21.0 ms 2 0 –"]
}
