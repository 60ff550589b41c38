import test_tabs { css }
import ./helpers { pasted, preview, submit, with_frame_times }

with test_tabs

test "frame times place the frames, whatever the cap, and a repeated header ends the table" {
  tab = pasted(with_frame_times())
  tab.type("Frame cap", each("", "30"))
  expect preview(tab)
    == "3,000 frames over 60.7 s, averaging 49.5 fps. The frame-time column "
      + "placed the frames. Columns read: “FrameTime” for the frame time, “GameThreadTime” for the "
      + "processor and “GPUTime” for graphics. Left out: 2 lines after the table."
  expect submit(tab) == "Averages 49.5 fps, but stutters 11 times"
  expect tab.texts(css(".group")) == ["Late start: Every 5.1 s ×11"]
  expect tab.texts(css(".row-link"))[0] == "0:05.020"
  expect tab.texts(css(".freeze")) == List.filled(11, "80.0 ms")
}
