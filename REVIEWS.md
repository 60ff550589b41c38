# Reviews

## 2027-01-08, at 2debda9

I drove the built page in Chromium, with real keys, clicks, pastes and dropped files. I tried about 50 odd captures, the limit with rates, sessions and reloads, mixes of timers, hours of dense stutters, and files of up to 256 MB. On 40 random sessions from 10 to 1000 Hz, the totals matched a model of my own, and each download matched its input. I saw no proved rule broken.

"Case 1" below is that of the ticket "Hide the short stutters": the header `FrameTime,cpu,gpu` and 3,000 rows of `20,5,7`, except that rows 250, 500, … 2750 are `80,5,7`, and rows 130, 420, 1111, 1610 and 2340 are `40,5,7`.

### Bugs, worst first

1. **The diagnosis denies a stutter that's in the close-up.**
   - Input: open case 1 at 50 Hz, set "Hide freezes under" to 100, and then clear it. The ticket's case 3 ends the same way.
   - Right: no stutter is chosen, and the diagnosis says no more than that. The close-up is still on the session's longest freeze, 80 ms at 0:05.040, which is in the list at this rate.
   - Seen: "No stutter here at this rate", beside that stutter.
2. **After a session is picked, the keys that the help lists open other sessions.**
   - Input: open the list of sessions, pick "Open world, capped at 60", and press `P`, `R` or `A`.
   - Right: the previous stutter, a replay or a pan, as the help says, and in any case the same session. Picking a session and then looking through it is the ordinary way to begin.
   - Seen: `P` opens the puzzle game, so the headline turns to "never stutters". `R` opens the racer, and `A` the shooter. `N` does nothing. The keys work once you've clicked elsewhere.
3. **Some timings with decimal commas can't be opened.**
   - Input: the lines `CPU, ms;GPU, ms`, `5,2;7,1` and `5,3;7,2`, or the same with tabs. Or the lines `cpu gpu`, `5,2 7,1` and `5,3 7,2`.
   - Right: two frames, of 5.2 and 7.1 ms and of 5.3 and 7.2. README.md says that semicolons, tabs or spaces separate times, that a comma marks decimals, and that punctuation in a name doesn't matter. The first opens if its header is `CPU (ms);GPU (ms)`.
   - Seen: "Line 2 has “2;7”, which isn't a time in milliseconds", with the columns `CPU`, `ms;GPU` and `ms` on offer. The second gets "Line 2 has 3 values, but should have 2". It's the same with 500 rows.
4. **A second very long capture crashes the tab.**
   - Input: drop a file of `cpu,gpu` and 20,000,000 rows of `2.50,4.17`, which is 23 hours and 200 MB, and open it. Then drop another that's one row longer.
   - Right: it's read, or refused with a sentence. Both are within the page's limits of 24 hours and 256 MB.
   - Seen: the first opens, and the tab crashes while reading the second. So did a pair of 256 MB. A pair of 15,000,000 rows was fine.

### For the owner to decide

Each of these follows README.md's rules, or isn't ruled out by them, but could mislead. I saw them all. The rate is 60 Hz unless it's given.

- **Graphics times a little over the frame time erase recorded freezes.** Case 1 with 21 for every `gpu`, at 144 Hz, "never stutters" and has "Nothing to fix", though it records eleven frames of 80 ms. Frames queue for graphics without limit, and nothing warns of that.
- **Rounding frame times makes up a pattern.** An hour of the frame time `16.666667` "stutters 5 times", "Every 13 min 53 s". The same frames with a start column never stutter.
- **Some rough sessions get "Nothing to fix".** One is a minute at 40 fps amid five at 60. Another has frames that last 16.7 and 33.3 ms by turns, at 144 Hz.
- **Two processes with one `application` are read as one game.** Two at 60 fps gave "Averages 119.7 fps, and never stutters", though one froze for 117 ms.
- **A row of totals is read as a frame.** `Total,3000,10000` under `frame,cpu,gpu` became a stutter in which graphics was 13 s late.
- **A header in a comment is dropped if spaces separate it.** Under `# gpu cpu`, the stages are swapped. The preview says only that a line was left out.
- **The frame cap carries over to unrelated text,** though "other text starts afresh". The preview does say that the cap placed the frames.
- **The ticks' phase can decide the verdict.** A minute at 60 fps had 1,240 hitches of judder, and none with 4 ms less graphics time.
- **A filled-in time repeats a spike.** Five `NA` after one 90 ms frame, run back to back, made a stutter of 26 repeats.
- **Beats that differ by a twentieth are joined.** Eight stutters 20 s apart, and later eight 21 s apart, are "Every 20.0 s ×16".
- **A last row that's cut short inside its program's name** gets every program refused. The ticket says that this stands.
- **The click that leaves "Hide freezes under" can be lost.** With 100 typed on the open world, it missed "Next stutter", a pattern's row and a row of the list.
- **A reload loses an hour at 144 fps,** after the warning, and shows the open world in its place.
