# Reviews

## 2027-01-08, at 2debda9

I drove the built page in Chromium, with real keys, clicks, pastes and dropped files. I tried about 50 odd captures, the limit with rates, sessions and reloads, mixes of timers, hours of dense stutters, and files of up to 256 MB. On 40 random sessions from 10 to 1000 Hz, the totals matched a model of my own, and each download matched its input. I saw no proved rule broken.

"Case 1" below is that of the ticket "Hide the short stutters": the header `FrameTime,cpu,gpu` and 3,000 rows of `20,5,7`, except that rows 250, 500, … 2750 are `80,5,7`, and rows 130, 420, 1111, 1610 and 2340 are `40,5,7`.

### Bugs, worst first

1. **The diagnosis denies a stutter that's in the close-up.**
   - Input: open case 1 at 50 Hz, set "Hide freezes under" to 100, and then clear it. The ticket's case 3 ends the same way.
   - Right: no stutter is chosen, and the diagnosis says no more than that. The close-up is still on the session's longest freeze, 80 ms at 0:05.040, which is in the list at this rate.
   - Seen: "No stutter here at this rate", beside that stutter.
2. **After a session is picked, the keys that the help lists open other sessions.**
   - Input: open the list of sessions, pick "Open world, capped at 60", and press `P`, `R` or `A`.
   - Right: the previous stutter, a replay or a pan, as the help says, and in any case the same session. Picking a session and then looking through it is the ordinary way to begin.
   - Seen: `P` opens the puzzle game, so the headline turns to "never stutters". `R` opens the racer, and `A` the shooter. `N` does nothing. The keys work once you've clicked elsewhere.
3. **Some timings with decimal commas can't be opened.**
   - Input: the lines `CPU, ms;GPU, ms`, `5,2;7,1` and `5,3;7,2`, or the same with tabs. Or the lines `cpu gpu`, `5,2 7,1` and `5,3 7,2`.
   - Right: two frames, of 5.2 and 7.1 ms and of 5.3 and 7.2. README.md says that semicolons, tabs or spaces separate times, that a comma marks decimals, and that punctuation in a name doesn't matter. The first opens if its header is `CPU (ms);GPU (ms)`.
   - Seen: "Line 2 has “2;7”, which isn't a time in milliseconds", with the columns `CPU`, `ms;GPU` and `ms` on offer. The second gets "Line 2 has 3 values, but should have 2". It's the same with 500 rows.
4. **A second very long capture crashes the tab.**
   - Input: drop a file of `cpu,gpu` and 20,000,000 rows of `2.50,4.17`, which is 23 hours and 200 MB, and open it. Then drop another that's one row longer.
   - Right: it's read, or refused with a sentence. Both are within the page's limits of 24 hours and 256 MB.
   - Seen: the first opens, and the tab crashes while reading the second. So did a pair of 256 MB. A pair of 15,000,000 rows was fine.

### For the owner to decide

Each of these follows README.md's rules, or isn't ruled out by them, but could mislead. I saw them all. The rate is 60 Hz unless it's given.

- **Graphics times a little over the frame time erase recorded freezes.** Case 1 with 21 for every `gpu`, at 144 Hz, "never stutters" and has "Nothing to fix", though it records eleven frames of 80 ms. Frames queue for graphics without limit, and nothing warns of that.
- **Rounding frame times makes up a pattern.** An hour of the frame time `16.666667` "stutters 5 times", "Every 13 min 53 s". The same frames with a start column never stutter.
- **Some rough sessions get "Nothing to fix".** One is a minute at 40 fps amid five at 60. Another has frames that last 16.7 and 33.3 ms by turns, at 144 Hz.
- **Two processes with one `application` are read as one game.** Two at 60 fps gave "Averages 119.7 fps, and never stutters", though one froze for 117 ms.
- **A row of totals is read as a frame.** `Total,3000,10000` under `frame,cpu,gpu` became a stutter in which graphics was 13 s late.
- **A header in a comment is dropped if spaces separate it.** Under `# gpu cpu`, the stages are swapped. The preview says only that a line was left out.
- **The frame cap carries over to unrelated text,** though "other text starts afresh". The preview does say that the cap placed the frames.
- **The ticks' phase can decide the verdict.** A minute at 60 fps had 1,240 hitches of judder, and none with 4 ms less graphics time.
- **A filled-in time repeats a spike.** Five `NA` after one 90 ms frame, run back to back, made a stutter of 26 repeats.
- **Beats that differ by a twentieth are joined.** Eight stutters 20 s apart, and later eight 21 s apart, are "Every 20.0 s ×16".
- **A last row that's cut short inside its program's name** gets every program refused. The ticket says that this stands.
- **The click that leaves "Hide freezes under" can be lost.** With 100 typed on the open world, it missed "Next stutter", a pattern's row and a row of the list.
- **A reload loses an hour at 144 fps,** after the warning, and shows the open world in its place.

## 2027-01-08, at 204a791

I looked where the review above didn't, and didn't try its findings again. I drove the built page in Chromium: pasting and dropping from each place and focus, one capture after another, touch on an emulated phone, wide windows, and sorting and scrolling the list. I also tried about 50 more odd files, with titles, byte-order marks and other line ends, and about 60 sessions with planted beats or none. About 5,000 random clicks, keys, drags and reloads on random sessions gave no panic, and five hours with 108,000 stutters opened in under 2 seconds. I saw no proved rule broken.

The rate is 60 Hz unless it's given.

### Bugs, worst first

1. **Pasting a second capture gives the first one's verdict.**
   - Input: paste `cpu,gpu` and 6,000 rows of `5.25,16.667`, except that rows 250, 750, … 5750 are `100.25,16.667`, and open it. It stutters 12 times. Then press "Paste timings", paste `cpu,gpu` and 5,000 rows of `5.25,16.667`, and press "Find stutters". They're 72 KB and 60 KB.
   - Right: 5,000 frames that "never stutter", as the second gives alone. Measuring again after a fix is the ordinary use, and a second capture of 9,000 rows does replace the first.
   - Seen: the field turns into "Pasted timings, 132 KB", so the old rows can't be seen or deleted apart from the new. The page opens the old 6,000 frames, and "stutters 12 times". The preview's only hints are its count of frames and "Left out: 5,001 lines after the table". With no headers, nothing is left out, and the two open as one session of 11,000 frames that stutters 12 times.
2. **On a phone, scrolling the page from the strip throws the close-up somewhere else.**
   - Input: on the open world, in a touch screen of 390 by 800, put a finger on the middle of the strip and swipe straight up. I tried four speeds.
   - Right: the page scrolls, and the close-up stays on the chosen stutter, at "250.0 ms from 7:32.716". Nothing was tapped, and no range was dragged. The strip lies above the close-up, so that's a usual way to get to it.
   - Seen: the page scrolls, and the close-up jumps to "10.0 ms from 30:54.225", which is less than one frame. The diagnosis still describes the stutter at 7:32.783.
3. **Timings can't be pasted or dropped "anywhere on the page".**
   - Input, with the lines `cpu,gpu`, `5,7` and `5,7`:
     - Pick a session from the list, and then paste. Or choose a column in the dialog, and then paste.
     - Open the help, and then paste, or drop the file on it or beside it.
     - In a window of 1920 by 1080, drop the file 50 pixels from the left edge or 70 from the right. Or in one of 2560 by 1440, drop it below the list.
   - Right: the dialog reads them. README.md and the dialog both say "anywhere on the page".
   - Seen: nothing happens, and nothing says why. After picking a session, a paste works if it's over 100 KB, or once you've clicked elsewhere.

### For the owner to decide

I saw each of these. An owner could have wanted them, but they could mislead.

- **A fast menu makes steady play a slowdown.** Thirty seconds at 500 fps and then two minutes at 60 "slows down once", "for 2 min at 60.0 fps".
- **A pause erases a slowdown.** Twelve seconds at 25 fps amid five minutes at 60 is one. Add a gap of five minutes elsewhere, as when a game is minimized, and none is reported.
- **A pair of freezes gets the period of the gap inside it.** Two freezes 1 s apart, every 10 s for five minutes, are "Every 1.0 s ×60" at 50 Hz. Eight freezes 0.5 s apart, every 30 s, are "Every 497.6 ms ×160". Neither mentions the timer that's behind them.
- **A hang in the last row is ignored.** After 600 frames at 60 fps, a last `FrameTime` of 5000 "never stutters".
- **A title can be taken for the header.** `CPU vs GPU` above `start,cpu,gpu` gets "Line 2 has “start”, which isn't a time in milliseconds". So do comments, as with `# CPU and GPU timings` above `# captured on Friday evening`, where the word is “captured”. Picking the line gets round it.
- **Columns of device numbers are read as times.** Under `CPU #,GPU #,CPU time (ms),GPU time (ms)`, the first two are chosen. The preview does name them.
- **A column keeps the unit of the one before.** Moving the processor from `cpu_us` to `render_ms` reads 9 as 0.009 ms.
- **Picking a line below the header mixes the programs.** Doing so to skip a warm-up loses the `application` column, so once the columns are chosen, every program's rows open as one game.
- **An edit above a picked table can switch tables.** With two tables under the same header and the second picked, typing a comment at the top goes back to the first.
- **Enter in "Table begins at line" or "Frame cap" opens the draft,** and so replaces your earlier timings for good. README.md says that only "Find stutters" does, and in the page's other fields Enter just takes the number.
- **The list stays scrolled when the session changes.** The racer opened two thirds of the way down, with its longest freezes out of sight.
- **One byte that isn't UTF-8 gets a file refused,** even in a comment above the table, which is "left out whatever" it holds.
