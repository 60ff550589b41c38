import ./helpers { analyzed, drawn, rows_of }
import ./rate { hertz }

fn frames_of(text: Str, cap: Rate? = none) -> List<(Int, Int, Int)> {
  parse(text, cap: cap).recording.frames
    .map(frame => (Int(frame.start), Int(frame.cpu), Int(frame.gpu)))
}

test "the same timings are read however they're separated" {
  text = each(
    "4.5,8\n5,7.25",
    "4.5, 8\r\n\r\n5, 7.25\r\n  \r\n",
    "4.5\t8\n5\t7.25\n",
    "  4.5   8\n5 7.25",
    "4,5;8\n5;7,25",
    "CPU %,CPU 0,cpu_ms,gpu_ms\n50,61,4.5,8\n50,61,5,7.25",
    "cpu gpu\n4.5 8\n5 7.25",
    "\u{feff}Frame,\"GPU time (ms)\",Processor\n1,8,4.5\n2,7.25,5",
    "CPUTime,MsCPUBusy,MsGPUBusy,Note\n99,4.5,8,a\n99,5,7.25,\"b, c\"",
  )
  expect frames_of(text) == [(0, 4500, 8000), (4500, 5000, 7250)]
}

test "recorded starts count from the first, and override a cap" {
  text = "start,cpu,gpu\n1800000000000,4,8\n1800000000016.5,5,7"
  expect frames_of(text, cap: each(none, some(hertz(30))))
    == [(0, 4000, 8000), (16_500, 5000, 7000)]
}

test "just the columns that were read are named, as the file spells them" {
  expect parse("\u{feff}GPU time (ms), CPUTime, MsCPUBusy ,Note\n8,99,4,a").names
    == Names { cpu: "MsCPUBusy", gpu: "GPU time (ms)", place: none }
  expect parse("4,8").names is none
}

test "a capped game starts each frame at its limiter's next beat" {
  starts = frames_of("4,8\n0,8\n45,8\n4,8", cap: hertz(50)).map(frame => frame.0)
  expect starts == [0, 20_000, 40_000, 100_000]
}

test "each mistake is reported with its line" {
  expect parse(each("", " \n", "cpu,gpu\n")) fails Problem.no_frames
  expect parse(
    each("1,4,8\n2,4,8", "a,b\n4,8", "cpu_min,gpu_min\n4,8")
  ) fails Problem.unknown_columns
  expect parse("4,8\n\n4\n") fails Problem.wrong_count(3, 2, 1)
  expect parse("cpu,gpu\n4,8\n4,5,8") fails Problem.wrong_count(3, 2, 3)
  expect parse("4,8\n4,\"8") fails Problem.malformed(2)
  expect parse("start,cpu,gpu\n5,1,1\n9,1,1\n8,1,1") fails Problem.starts_too_early(4)
  expect parse("start,cpu,gpu\n0,4,8\n0.016,4,8\n0.033,4,8") fails Problem.starts_too_close(
    :start, :milliseconds,
  )
  expect parse("4,8\n4,86400000") fails Problem.too_long(2, [:milliseconds])
  expect parse("1e14,1e14") fails Problem.too_long(1, [:milliseconds])
}

test "frames may overlap on the processor, unless they're over ten deep" {
  expect parse("start,cpu,gpu\n0,10,8\n1,10,8") succeeds
  expect parse("start,cpu,gpu\n0,10.001,8\n1,10,8") fails Problem.starts_too_close(
    :start, :milliseconds,
  )
}

test "a cell has to be a time" {
  cell = each("N/A", "-1", "NaN", "1e300")
  expect parse("cpu,gpu\n4,8\n4,{cell}") fails Problem.not_a_time(3, cell, :milliseconds)
}

test "a recording that's written reads back the same" (timings: List<(u16, u16, u16)>) {
  expect parse(write(drawn(timings))).recording == drawn(timings)
}

test "a reload reads back whatever was accepted, even frames that overlap" (
  rows: List<(u16, u16, u16)>,
) {
  var text = "start,cpu,gpu\n", start = 1_800_000_000_000
  for (gap, cpu, gpu) in rows {
    start += gap
    text.add("{start},{cpu}.001,{gpu}.999\n")
  }

  parsed = parse(text) catch problem {
    expect problem
      == (if rows.is_empty() {
        Problem.no_frames
      } else {
        :starts_too_close(:start, :milliseconds)
      })

    return
  }

  expect parsed.recording.frames.map(frame => (Int(frame.cpu), Int(frame.gpu)))
    == rows.map(row => (Int(row.1) * 1000 + 1, Int(row.2) * 1000 + 999))
  expect parse(write(parsed.recording)).recording == parsed.recording
}

test "extreme timings that are accepted can be analyzed" {
  recording =
    parse(each("0,0", "0,0\n0,0\n0,0", "0,0\n0,0\n0,0\n0,86400000", "86400000,0\n0,0")).recording
  tally = analyzed(recording, hertz(each(10, 1000))).tally
  expect tally.shown >= 1 and tally.shown + tally.skipped == recording.frames.size
}

test "any jumble of numbers is either refused or analyzed" (picks: List<u8>) {
  pieces: List<Text> = [
    "start,cpu,gpu\n", "4,8\n", "0,0\n", "16.7", "0", "9e6", "1e14", "-", ",", ";", "\n",
  ]
  text = picks.map(pick => pieces[pick % pieces.size]).join("")
  parsed = parse(text, cap: each(none, some(hertz(1000)))) catch _ { return }
  recording = parsed.recording
  tally = analyzed(recording, hertz(1000)).tally
  expect tally.shown + tally.skipped == recording.frames.size
}

test "a load or a temperature isn't read as a time because it's named in another script" {
  expect frames_of("Загрузка CPU,GPU 温度,CPU (ms),GPU (ms)\n50,70,4,8") == [(0, 4000, 8000)]
}

test "a freeze of 1,250 ms among decimal points isn't read as 1.25 ms" {
  expect parse("5.2\t7.1\n1,250\t7") fails Problem.mixed_marks(1, 2)
}

test "a time with its thousands marked is never read as another time" (long: u16, is_first: Bool) {
  (point, thousands) = each((".", ","), (",", "."), (",", " "), (".", "'"), (".", ""), (",", ""))
  separator = each("\t", ";", ",")
  cell = Int(long).with_commas().replace(",", thousands)
  rows: List<Text> = ["\"{cell}\"{separator}7", "5{separator}\"7{point}5\""]
  frames = frames_of((if is_first { rows } else { rows.reversed() }).join("\n")) catch _ {
    expect cell != "{long}"
    return
  }

  expect frames[if is_first { 0 } else { 1 }].1 == Int(long) * 1000
}

fn refusal_of(text: Str) -> Text {
  _ = parse(text) catch problem { return problem.message() }
  "It opens."
}

test "each column is read in the unit that its name gives" {
  text = each(
    "start_ns,cpu_us,GPU time in seconds\n1799400000000000000,5000,0.007\n1799400000016667000,5200.6,0.0071",
    "TimeInSeconds,cpu,gpu\n3,5,7\n3.016667,5.201,7.1",
  )
  expect frames_of(text) == [(0, 5000, 7000), (16_667, 5201, 7100)]
}

test "a frame time runs to the next frame's start, and overrides a cap" {
  text = "FrameTime,cpu,gpu\n20.0004,5,7\n30.0004,6,8\n1e14,5,7"
  expect frames_of(text, cap: each(none, some(hertz(30))))
    == [(0, 5000, 7000), (20_000, 6000, 8000), (50_000, 5000, 7000)]
}

test "a start outranks a frame time, and a frame's number is neither" {
  expect parse("start,FrameTime,cpu,gpu\n0,99,5,8\n20,99,5,8").recording.average_fps() == 50.0
  expect parse("Frame,cpu,gpu\n1,5,8\n2,5,8").recording.average_fps() == 125.0
}

test "a refusal names the unit that was read" {
  expect refusal_of("cpu_us,gpu_ns\n4,x") == "Line 2 has “x”, which isn't a time in nanoseconds."
  expect refusal_of("frame_time_us,cpu,gpu\n16,5,7\n16,5,7")
    == "The frames start far closer together than they take. Are the frame times in microseconds?"
  expect refusal_of("FrameTimeInSeconds,cpu,gpu\n90000,5,7\n1,5,7")
    == "The session passes 24 hours at line 3. Are the times in seconds and milliseconds?"
}

test "lines outside the table are left out whatever they hold, and counted unless they're blank" {
  junk = each("\"", "a,\"b", "9,9", "1;2;3", "x\ry", "1.5\t2,5")
  repeat = each("cpu,gpu", "\u{feff}cpu, gpu ", "\"cpu\",\"gpu\"")
  text = "{junk}\n\n{junk}\ncpu,gpu\n4,8\n,\n \n5,7\n{repeat}\n{junk}\n\n{junk}\n6,6"
  expect frames_of(text) == [(0, 4000, 8000), (4000, 5000, 7000)]
  expect parse(text).left_out == LeftOut { above: 2, in_empty_rows: 1, after: 4 }
}

test "a refusal gives the file's own line number" {
  above = "title\n\ncpu,gpu,note\n4,8,\"two\nlines\"\n\n"
  expect parse("{above}4,x,a") fails Problem.not_a_time(7, "x", :milliseconds)
  expect parse("{above}4,8") fails Problem.wrong_count(7, 3, 2)
  expect parse("{above}4,8,\"a\nb\"c") fails Problem.malformed(8)
  expect parse("\n\n\"4,8") fails Problem.malformed(3)
  expect parse("4\n5") fails Problem.wrong_count(1, 2, 1)
}

test "a missing time is the nearest earlier one in its column, or else the nearest later" {
  missing = each("NA", " NA ", "", " ")
  text = rows_of(30, "5,7", [
    (1, 1, "{missing},7"),
    (2, 2, "NA,9"),
    (3, 3, "6,{missing}"),
    (29, 29, "4,8"),
    (30, 30, "NA,NA"),
  ])
  frames = frames_of(text).map(frame => (frame.1 / 1000, frame.2 / 1000))
  expect frames[..4] == [(6, 7), (6, 9), (6, 9), (5, 7)] and frames[29] == (4, 8)
  expect parse(text).gaps == Gaps { cpu: Set.of([0, 1, 29]), gpu: Set.of([2, 29]) }
}

test "a tenth of each column's times may be missing, and no more" {
  expect parse("5,7\n".repeat(8) + "NA,7\n5,NA").gaps.count() == 2
  expect parse("5,7\n".repeat(8) + "NA,7") fails Problem.too_many_missing("processor", 1, 9)
  expect parse("cpu,gpu\n4,8\n4,{each("NA", "")}") fails Problem.too_many_missing("graphics", 1, 2)
  expect parse("cpu,gpu\n4,NA") fails Problem.too_many_missing("graphics", 1, 1)
}

test "a missing start or frame time is refused, even in the last row" {
  (name, placer) = each(("start", Placer.start), ("frame time", Placer.frame_time))
  rows = List.filled_by(20, at => "{20 + at * 20},5,7\n").join("")
  expect parse("{name},cpu,gpu\n{rows}{each("NA", "")},5,7") fails Problem.no_place(22, placer)
}

test "times that were filled in are written as missing, and read back the same" (times: List<u8?>) {
  cells = times.map(time => time.map(it => "{it}") else "NA")
  rows = List.filled_by(cells.size, at => "{cells[at]},{cells[cells.size - 1 - at]}\n")
  parsed = parse("cpu,gpu\n{rows.join("")}" + "5,7\n".repeat(9 * cells.size + 1))
  written = write(parsed.recording, parsed.gaps)
  expect written.count("NA") == 2 * cells.count(cell => cell == "NA") == parsed.gaps.count()
  expect (parse(written).recording, parse(written).gaps) == (parsed.recording, parsed.gaps)
}
