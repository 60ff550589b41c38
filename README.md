# Frame Stutter Viewer

A game can report 60 frames a second and still feel rough. This page is for the developer who wants to know why. You give it each frame's processor and graphics times, and it works out which frame was on screen at each tick of a display. It then finds the stutters that the average hides, notes which of them recur, and says which stage missed its deadline and by how much. It runs in the browser, and sends nothing anywhere.

## Run it

The page is written in Stet, whose pages are experimental, and it has only been tried in Chromium. Run these commands in this folder.

    stet run --watch    # serves the page, and prints its address
    stet prove          # proves the claims
    stet test           # runs the tests, which need Node and Chromium
    stet release        # writes the site to site/dist

## Find a stutter

1. Type `50` in "Other", beside the refresh rates, and press Enter. The display now ticks every 20 ms.
2. Press "Paste timings", and paste these lines. Each row gives a frame's length, its processor time and its graphics time, in milliseconds.

   ```
   FrameTime,cpu,gpu
   20,5,7
   20,5,7
   20,5,7
   20,5,7
   20,5,7
   60,45,7
   20,5,7
   20,5,7
   20,5,7
   20,5,7
   20,5,7
   20,5,7
   ```

3. Press "Find stutters".

The page says "Averages 42.3 fps, but stutters once", and counts 12 frames, 12 shown, 0 skipped and 2 repeats. It opens on that stutter, and explains it:

> Stutter 1 of 1, at 0:00.120
>
> **The processor missed its deadline by 32.0 ms**
>
> Frame 6 finished 32.0 ms after its tick. The frame before stayed for 3 ticks (60.0 ms).

For a longer session, open your own capture in the same way, or pick one of the four generated hours from the list at the top. The strip shows the whole session, and has a row under it for each pattern of stutters that recur. Click a colored bar in the strip, a pattern, or a row of the list of stutters. The close-up then follows each frame from the processor, through graphics, to the screen. Drag and scroll to look around, and press "Replay" to see what a player saw. To work on the long stutters first, type a limit in "Hide freezes under". Press `?` to list the keys.

## What's proved, and what's only tested

These are proved for any timings, once they've been read.

- Each tick from the first finished frame on shows exactly one frame. It's the newest that has finished, and never an unfinished one.
- The shown and skipped frames add up to the frames recorded. A frame counts as skipped just when a newer one finished by its first tick.
- Changing the refresh rate never alters the recorded timings.
- Every *hitch*, which is a break in the game's pace on screen, is reported once, and nothing else is reported as one.
- The shares of blame for a late frame are never negative, and add up to exactly how late it was.

Reading your text is mostly only tested. That includes finding the table, its separator, its columns and their units, and reading a time from a cell. What the page draws and does is only tested, and so is that it doesn't panic. So is finding the patterns and their periods. No capture from a real game was at hand to try.

The proofs go by this page's own definitions, so a session can feel rough and still get a clean verdict. The rest of this file gives the exact rules for [reading timings](#how-timings-are-read), [judging them](#how-it-decides) and [the page's controls](#how-the-page-behaves). It then lists [the limits](#limits) and [the other proofs](#the-proofs-in-detail), and ends with a guide to [the code](#the-code).

## How timings are read

Timings have a row for each frame, and commas, tabs, semicolons or spaces separate its cells. Two columns with no header are the processor's and then graphics' times, in milliseconds. A wider capture is read by its columns' names, or by the columns that you choose. A session can last up to 24 hours. A file has to be UTF-8 throughout, and at most 256 MB.

A point in a time marks its decimals. A comma can too, if the cell is quoted, or if semicolons or tabs separate the cells and the header has no comma. Neither ever marks thousands, so timings that have both are refused.

### The table

Blank lines count only in line numbers. The table begins at the first line, of the first 50, that names a processor and a graphics column. Failing that, it begins at the first that doesn't start with `#`. You can pick another line. That line is the header if it names those columns, or if none of its cells is a number. A later line that repeats the header ends the table. It's left out, like every other line outside the table.

A sentence that mentions the CPU and the GPU doesn't name columns, unless a row below it has as many cells as it has words. A row of nothing but empty cells, such as `,,`, is no frame, and no table begins at one.

### Columns

You can choose any column for the processor, any for graphics, and what places the frames: a start column, a frame-time column or neither. Each has a unit: seconds, ms, µs or ns. Each time is rounded to the nearest microsecond as it's read. If there are over 1,000 columns, you type a column's number.

These names set the choices at first. If a file has several names from one row, the earliest here is read.

| Column | Names |
|-|-|
| Processor time | `cpu busy`, `cpu`, `processor`, `cpu frame`, `game thread` |
| Graphics time | `gpu busy`, `gpu`, `graphics`, `gpu frame` |
| When the frame began | `start`, `cpu start`, `frame start`, `time in seconds` |
| Frame time, if no start is named | `frame time`, but not `frame` alone |

A name may have `ms` before it. After it may come `time`, and then a unit, with or without `in`: `seconds`, `ms`, `us`, `µs` or `ns`. With no unit it's in ms, except for `time in seconds`. Within a cell, capitals, spaces and punctuation other than `%` don't matter, so "GPU time (ms)", `MsCPUBusy` and `CPUStartTimeInSeconds` all work. Choosing a column that has one of these names sets its unit too.

A frame time runs from its row's start to the next frame's start. With neither kind of column, frames run back to back, unless you give the game's frame cap. Each frame then waits for the cap's next beat.

Your choices, with the line and the program that you picked, carry over to any later text with the same header, until a reload. Text with another header gets none of those. A table with no header keeps its choices only while you type below its first row. The frame cap stays for any text, until you change it or reload.

### Programs

If a column named `application` has several values, the dialog lists them with their counts of rows, and nothing opens until you've picked one that's there. A blank is a value too. The others' rows are left out before any time is read.

If a column named `process id`, or failing that `pid`, gives an application several values, each is a program of its own, such as "game.exe (1204)". A blank is a value here too, and is listed as "(no ID)". An application with one process is listed and remembered by its name alone, so a pick of "game.exe" doesn't carry over to "game.exe (1204)", or the other way. Without an `application` column, IDs divide nothing.

A damaged row, which has a stray quote or the wrong number of cells, gets only its own application refused, with all of its processes. If there are several, it's counted among the rows of none. It's taken for the row of a known application if it names one, and otherwise goes by its `application` cell. If it's too short to have that cell, or has just one, it could be anyone's, and gets every program refused.

### Missing times

A processor or graphics cell that's blank or `NA` takes that column's time from the nearest earlier frame that has one, or else the nearest later. **A filled-in time is a guess:** it can hide a stutter, or repeat a spike that happened once. If over a tenth of the frames lack one column's time, the timings are refused. So is a missing start or frame time. The preview and the summary count the times that were filled in. A download writes them as `NA`, and the count outlasts a reload.

### The preview

The dialog shows the first three frames as they were read, with ≈ before a time that was filled in. Its preview says what placed the frames, and names the columns that were read. It counts the lines that were left out: above the table, from other programs, in empty rows, and after the table. A refusal gives the file's own line number.

## How it decides

A frame *repeats* at each tick that shows it again, and is *skipped* if no tick shows it. A *freeze* is how long the picture stood still.

- **The display** shows the newest finished frame at each tick. Its rate is from 10 to 1000 Hz, and may have decimals, as 59.94 does. The ticks count from the first frame's start, and the game never waits for them. So this is a model: it has no blocking vsync or variable refresh, and a real display's ticks may fall elsewhere.
- **The usual times** are measured over every 240 frames, and any that are left over join the last 240. Each is the mean of the middle half of its values. So a drop in pace that lasts 480 frames is a new pace and not a stutter, and a shorter one may be.
- **A hitch** is more repeats or skips than the game's usual pace explains, since 60 fps on a 144 Hz display repeats frames all the time. A frame may stay for its usual number of ticks, rounded up if that's more than a fiftieth of a tick over, or for 40% longer than usual if that's more. The next frame is then due. The same goes for how many frames one tick may bring. Of the frame's own 240 and those on either side, a hold is judged by the slowest pace and a jump by the fastest. But a hold's usual interval is at most twice the slowest of the frame's own 12 and the 12 on either side, so a loading screen doesn't excuse the freezes near it. If neither the game nor the display is over a tenth faster than the other, as from 54.6 to 66 fps at 60 Hz, the game is taken to be aiming at the display's rate, and each slip counts.
- **A stutter** is a group of hitches that are at most 200 ms apart, except in a rough stretch, where it may also be divided. It takes its cause and its freeze from its worst hitch. That's a late one if there is one, and then the one with the longest freeze, the most skips and the earliest time, in that order.
- **A rough stretch** is a whole run of hitches, each at most 1 second after the one before, that lasts more than 3 seconds. There only a spike begins a stutter, which takes in each later hitch that comes at most 200 ms after its latest spike.
- **A spike** is a hitch whose late frame finished more than one and a half usual intervals after the frame before it. The usual interval is the one that set its deadline.
- **A stutter that would last more than 3 seconds is divided.** Each spike in it begins a new stutter if it comes more than 50 ms after the hitch before it, or if its freeze is more than twice as long as that of the spike before it. Every other hitch stays with the one before it. The parts are ordinary stutters, in the list and in patterns, however long they are. The code calls a stutter a *burst* until this rule has been applied.
- **Judder** is every other hitch in a rough stretch, such as the steady slips of a 55 fps game on a 60 Hz display. It isn't counted or listed among the stutters, and takes no part in patterns. The summary counts it, the strip shows it in a quiet color, and a click on it shows the deadline that it missed. `J` goes to the nearest. A session with judder and no stutter left opens on its judder.
- **A slowdown** is a whole run of slow twelves that lasts more than 2 seconds. The frames are taken by twelves, and any that are left over join the last. A twelve is slow if its usual interval is more than one and a half times the session's average, the one behind "Averages … fps". A slowdown begins when the frame before it finishes, or the session's first frame if there's none before, and ends when its last frame finishes. Its frame rate is the intervals between those two moments, over its length. It changes no hitch, stutter or judder, and may overlap them. The strip marks each one. The summary counts them and describes the longest, or the earliest of those that tie.
- **A session runs unevenly** if a frame usually lasts more than 1.1 ticks and less than 1.9, by the summary's figure before it's rounded. Some frames then stay twice as long as others, and the summary says so whether or not there are stutters. It makes no hitches.
- **A frame is backed up** if five or more earlier frames are unfinished when it starts. One that finishes at that very moment is finished. The times then don't fit between the starts, and the queue can hide a freeze. The timings can't say which column is off, so they open as they are, and the preview and the summary count those frames. If that's the verdict, the diagnosis says to check the columns and their units.
- **The verdict** gives the first of these that's true: the session has stutters left, slows down, judders, runs unevenly, has frames that back up or has hidden stutters. Only if none is true does the page say "never stutters" or "Nothing to fix".
- **The deadlines** work back from the screen. Graphics has to finish by the tick at which the frame was due. The processor has to leave graphics its usual time, and the game has to start the frame soon enough for both. A stage may run a tenth over its usual time without blame, unless it was still busy with the frame before when it had to begin. The usual times are those of the late frame's own 240.
- **A pattern** is five or more stutters with one cause that keep a beat too well for chance. Its period is compared with its multiples and fractions, and the one that chance explains least is given. That's a best guess. A beat may get a multiple of its period if it's missed more often than not, or if every second or third beat keeps far better time than the rest. Two timers with one cause may be reported as one quicker beat, if both fall on it. "Irregular" has the stutters that are in no pattern.

## How the page behaves

### Pasting and opening

You can paste timings, or drop a file, on the page itself as well as in the dialog. They become the draft, which leaves the open session alone until you press "Find stutters", or Enter in "Table begins at line" or "Frame cap". They then replace any timings of yours that were opened before. They outlast a reload if they fit in the tab's storage, and the page tells you if they don't.

The dialog opens on its earlier text, whether that was opened or cancelled. Until you edit it, a paste of two or more lines that aren't blank replaces it, whatever its size and whichever of the dialog's fields has the focus. A click isn't an edit, and nor is a choice. A paste of one line, over a selection or after an edit goes where the caret is.

A list takes no text, so a paste on one is read like a paste on the page itself: it replaces the draft.

Text over 100 KB is shown as an attachment. Pasted into the field, it goes where a short paste would, so a header can be typed above it first. But if the field has only the timings that were opened last, it always replaces them.

### Keys and touch

The keys work on the list of sessions too, where the arrows move from one session to the next.

On a touch screen, a swipe that scrolls the page leaves the close-up and the chosen stutter alone, wherever it begins. So a finger's drag takes effect once it has gone 20 pixels sideways, and further that way than up or down, or else when it lifts.

### Hiding short stutters

"Hide freezes under" takes a whole number of ms from 1 to 1000, when you press Enter or leave the field. Blank hides nothing. Anything else is refused, and the last limit stays. The limit outlasts a change of rate or session, and a reload.

A stutter is hidden if its longest freeze, the one in the list but before it's rounded, is under the limit, whatever its cause. Every other stutter is left. The summary counts the hidden ones. The limit never changes the totals, the judder, the slowdowns or a download.

- **The headline, the diagnosis and the list** go by the stutters that are left. So do the steps, `L`, and the stutter that a session opens on. But hiding never earns a clean verdict: if every stutter is hidden and nothing else is wrong, the headline says "with no stutter of 100 ms or more", and not "never stutters".
- **The strip** draws a hidden stutter's frames like ordinary ones, and a click there doesn't choose it.
- **The close-up** draws the same at any limit. A click on a hidden stutter there zooms in on it, and leaves none chosen.
- **Patterns** are found among all the stutters. A row marks those that are left, counts "×8 of 11" if it has hidden ones, and goes if it has none left.
- **A new limit** leaves the close-up where it is, and stops singling out a row. If it hides the chosen stutter, none is chosen, even once the limit is cleared. A stutter that's hidden only at another rate is chosen again when you go straight back.

## Limits

### A session can be misjudged

- **The ticks' phase can decide the verdict.** A 60 fps game whose frames finish within half a millisecond of a tick judders over 1,000 times a minute, and is smooth if they finish 4 ms sooner.
- **Some rough sessions get a clean verdict.** One is a minute at 40 fps amid five at 60. Another has frames of 16.7 and 33.3 ms by turns, at 144 Hz. "Runs unevenly" goes by the whole session, so it may miss an uneven part.
- **A short queue can hide a freeze.** With up to four frames unfinished at each start, none is backed up, and graphics may have enough work to cover a pause that was recorded.
- **The two ends of a session aren't judged.** Frames that are skipped before any is shown count in the totals, but make no hitch. Nor does the wait between the only two frames of a session, which is its usual pace, or a hang in the last row's frame time.
- **Slowdowns depend on the session's average.** A drop from 50 to 17 fps isn't one if it takes half of the frames or more. A long pause elsewhere can erase one, and a menu at 500 fps can make steady play at 60 into one.
- **Slips over a second apart are separate stutters,** however small and regular they are.
- **A period can mislead.** Two freezes 1 s apart, every 10 s, are "Every 1.0 s". Beats of 20 s and later of 21 s can be joined as one.
- **Rounding can make up a pattern.** An hour of the frame time `16.666667` stutters "Every 13 min 53 s" at 60 Hz. A start column avoids that.
- **A frame cap isn't a limiter that only sleeps.** With a cap of 60, frames that take the processor 17 ms run at 30 fps, where such a limiter would give 58.8.

### A capture can be misread

Check the preview before you open one.

- **Decimal commas are taken for separators** if spaces separate the cells, or if the header has commas, as `CPU, ms;GPU, ms` does. Such timings don't open.
- **A title or a comment can be taken for the header,** as `CPU vs GPU` is above three columns. Picking the line gets round it. A header in a comment, such as `# gpu cpu`, is dropped if spaces separate it, which can swap the stages.
- **Numbers that aren't a frame's times can be read as times,** such as a row of totals, or the columns `CPU #` and `GPU #`.
- **A column whose name isn't understood keeps the unit of the one before,** so moving from `cpu_us` to `render_ms` reads 9 as 0.009 ms.
- **Picking a line below the header mixes the programs,** since it loses the `application` column.
- **An edit above a picked table can switch to an earlier one** that has the same header.
- **One bad line can get a whole file refused.** A byte that isn't UTF-8 does so even outside the table, and so does a last row that's cut short inside its program's name.
- **Lines that end in a carriage return alone** are only read if they're under 100 KB and pasted into the draft's own field.
- **Milliseconds are rounded as floats,** so that earlier timings keep their frames. Half a microsecond may go either way, and so may a little more or less in a start that's counted from 1970. The other units are rounded exactly, with halves going up.

### The page has rough edges

- **A paste or a drop does nothing while the help is open,** and nor does a drop in a large window's margins or below the list.
- **Not everything outlasts a reload.** A draft that was never opened is lost. An hour at 60 fps may not fit in the tab's storage, and the page then comes back on a generated session.
- **A second very long capture can crash the tab,** as two of 200 MB do.
- **A new limit can move the page,** as the summary gains a line or a row goes. So if you leave the field with a click, that click may miss. Pressing Enter first avoids it.
- **The diagnosis can deny a stutter that's in the close-up.** Once a limit has hidden the chosen stutter and been cleared, it says "No stutter here at this rate".
- **The list stays scrolled when the session changes,** so the longest freezes may be out of sight.

## The proofs in detail

These add to [the main proofs](#whats-proved-and-whats-only-tested), and have the same gaps. "The rules" are those above.

| This is proved | This is only tested |
|-|-|
| In timings that open, each row that's kept becomes one frame with that row's times, placed by its start or by the frame time before it. The frames end within 24 hours. | Which timings open, placing frames with neither kind of column, and writing timings for a download or a reload. |
| In timings that open, every line that isn't blank is just one of these: the header, part of one frame's row, or counted as left out. | Where the table and each row end, and which count a line goes in. |
| No time is read from another program's row, and none of the picked program's rows is left out. With several programs, nothing opens until one that's there is picked. | Finding the programs and each row's own, and that a mistake in another program's times never changes your frames or gets them refused. |
| No two rows that times are read from name different processes, and every process that a row names is offered. | Finding and reading the IDs, and that a damaged row gets each of its application's processes refused. |
| Missing times are filled in or refused by the rules, and no other time is changed. | Which cells count as missing, and the count that's shown, downloaded and reloaded. |
| The functions through which the page sets the rate and the limit leave the timings alone, and setting a limit leaves the rate alone. Only the list of sessions and the paste dialog can call the functions that open or save timings. | That no other control alters the timings, and that the page shows the same totals, judder and slowdowns at any limit. |
| The usual times follow the rules. A few extreme frames, up to a quarter of those measured, can't pull one outside the range of the rest. | That the page measures them from the timings that are open, and that a lasting drop in pace makes no hitch. |
| Each hitch has the right due tick, and is a spike just when the rules say. A frame that repeats is always reported if it stays for twice the usual interval that sets its deadline. | That a slow stretch can't hide a four-frame freeze that's 24 frames away. |
| Every hitch is in exactly one stutter or is judder. A spike is never judder, and judder is only ever in a rough stretch. Stutters are in order, and begin and end by the rules. | Adding up a stutter's repeats and skips, and finding the hitch for a click or a frame. |
| A stutter has its worst hitch's cause and freeze. No late hitch in it froze for longer, and it's put down to bunching just when none was late. | That the list shows them. |
| The deadlines follow the rules, and are those of the first frame that missed its tick. The cause that's named has the largest share of blame. A processor that was ready before graphics could take the frame gets none. | That the page shows the chosen hitch's figures. |
| Every slowdown is reported once and in order, with the right start, end and count of intervals, and nothing else is. They're the same at every rate, and the right one is picked as the longest. | Working out a slowdown's frame rate. |
| Every frame that's backed up is counted, and no other. The count is the same at every rate and limit. | That the preview and the summary show it, and that it outlasts a download and a reload. |
| A session gets a clean verdict just when it has no stutter, judder, slowdown or backed-up frame, and doesn't run unevenly. A hidden stutter still counts. | The words for a clean verdict, the order of the other verdicts, and the whole session's usual interval, which decides whether it runs unevenly. |
| Every stutter is either left or counted as hidden, by its exact freeze. So no late hitch that froze for as long as the limit is ever hidden. The verdict counts those that are left, and a pattern keeps its row just when it has one left. | Reading the field, and that the list, the strip and its rows, the steps and the diagnosis go by the stutters that are left. |
| A pattern has five or more stutters, in order and all of its cause, and no stutter is in two. "Irregular" has just the rest. Finding no patterns would keep this rule. | That beats are found, with the right periods, and that chance seldom makes one. |

The page's tests read its figures and shapes back, and compare them with small sessions that were worked out by hand. Finding slowdowns and hitches, and dividing hitches into stutters and judder, are also compared with slow models. That timings which opened before captures could be read still give the same frames is tested against a copy of the reader as it was then.

## The code

site/src/rules has the rules, with no vars or views. site/src/state has what the page remembers, and site/src/views has what it draws. The page's tests are in site/src, and each rule's tests are beside it.

- **To see how timings are judged,** begin with display.stet, and then analysis.stet, which joins the rest. pace.stet measures the usual times, hitches.stet finds the hitches, stutters.stet groups them, and blame.stet says why a frame was late. grouping.stet has only the definitions and lemmas for the claims about stutters.
- **To see how text is read,** begin with timings.stet. heading.stet finds the table, rows.stet finds its rows and their damage, and programs.stet tells the programs apart. capture.stet picks a program's rows, and omissions.stet counts the lines that are left out.
- **To see what a paste does,** read the table in paste.stet. state/draft.stet holds the text, and state/reading.stet holds the choices by which it's read.

The page uses Stet's look, data table, dialogs, gestures, icons, shortcuts, toasts, tooltips and uploads. It leaves three parts that might have fit. extra/zoomable magnifies a picture both ways, while the close-up stretches only time and redraws as it does. widgets/range_slider can't pick a quarter of a second out of an hour. widgets/combobox picks by typing, while a column is picked from the browser's own list, which needs no keyboard on a phone.
