# Frame Stutter Viewer

A game reports 60 frames a second and still feels rough. This page lays its frames against a display's refresh ticks, finds the stutters that the average hides, notes which of them recur, and says which stage missed its deadline and by how much. It runs in the browser, and sends nothing anywhere.

It's written in Stet, whose pages are experimental. This one has only been tried in Chromium.

    stet run --watch    # serves the page, and prints its address
    stet prove          # proves the claims
    stet test           # runs the tests, which need Node and Chromium
    stet release        # writes the site to site/dist

## Using it

1. Open one of the four generated hours, or paste or drop your own timings anywhere on the page.
2. Pick a refresh rate, or type one such as 59.94.
3. Click a spike in the strip, a pattern under it, or a row of the list. The close-up then follows each frame from the processor, through graphics, to the screen. Drag and scroll to look around, and press Replay to see what a player saw. `?` lists the keys.

Timings are in milliseconds, with a row for each frame. Commas, tabs, semicolons or spaces separate them.

    cpu, gpu
    5.2, 7.1
    31.8, 7.0

Two columns need no header. With a header, these names are understood, and other columns are ignored. If a file has several names from one row, the earliest here is read.

| Column | Names |
|-|-|
| Processor time | `cpu busy`, `cpu`, `processor`, `cpu frame` |
| Graphics time | `gpu busy`, `gpu`, `graphics`, `gpu frame` |
| When the frame began | `start`, `cpu start`, `frame start` |

A name may have `ms` before it. After it may come `time`, and then `ms` or `in ms`. Capitals, spaces and punctuation other than `%` don't matter, so "GPU time (ms)", `MsCPUBusy` and `CPUStartTimeInMs` all work.

Without a start column, frames run back to back, unless you give the game's frame cap. Before you open your timings, the preview says which of those three placed the frames, and names the columns that it read.

A session can last up to 24 hours, and a rate is from 10 to 1000 Hz. Your timings outlast a reload if they fit in the tab's storage, and the page tells you if they don't.

## How it decides

- **The display** shows the newest finished frame at each tick. The ticks count from the first frame's start, and the game never waits for them. So this is a model: it has no blocking vsync or variable refresh, and a real display's ticks may fall elsewhere.
- **A hitch** is more repeats or skips than the game's usual pace explains, since 60 fps on a 144 Hz display repeats frames all the time. The pace is measured over every 240 frames, so a lasting slowdown is a new pace and not a stutter. A game within a tenth of its display's rate is taken to be aiming at it, and each slip counts.
- **A stutter** is a group of hitches that are at most 200 ms apart, except in a rough stretch. It takes its cause from its worst hitch.
- **A rough stretch** is a whole run of hitches, each at most 1 second after the one before, that lasts more than 3 seconds. There only a spike begins a stutter, which takes in each later hitch that comes at most 200 ms after its latest spike.
- **A spike** is a hitch whose late frame finished more than one and a half usual intervals after the frame before it. The usual interval is the one that set its deadline.
- **Judder** is every other hitch in a rough stretch, such as the steady slips of a 55 fps game on a 60 Hz display. It isn't counted or listed among the stutters, and takes no part in patterns. The summary counts it, the strip shows it in a quiet color, and a click on it shows the deadline that it missed. A session with judder alone is said to judder, and opens on it.
- **Deadlines.** Graphics has to finish by the tick at which the frame was due. The processor has to leave graphics its usual time, and the game has to start the frame soon enough for both. A stage may run a tenth over its usual time without blame.
- **A pattern** is five or more stutters with one cause that keep a beat too well for chance. A beat that's missed more often than not may be reported as several slower ones.

## Its rules

These are proved, for calls that return. Only a time far beyond the 24 hours that the page accepts could overflow.

- **Each tick from the first finished frame on shows exactly one frame, and never an unfinished one.** It's the newest that has finished.
- **Shown and skipped frames add up to the frames recorded.** A frame counts as skipped just when a newer one finished by its first tick.
- **Changing the refresh rate never alters the recorded timings.** That's proved of the function that changes it. That the controls do nothing else to them is tested.
- **Every hitch is in exactly one stutter or is judder, and a spike is never judder.** That's proved of the function that divides them up.
- **No hitch in a rough stretch keeps a stutter going unless it's a spike.** That's proved of the function that groups a rough stretch. And any stutter that lasts over 3 seconds begins with a spike, and has each later hitch within 200 ms of an earlier spike.
- The shares of blame for a late frame are never negative, and add up to exactly how late it was. The cause that's named has the largest. A processor that was ready before graphics could take the frame gets no blame. Choosing the deadline and the usual times is only tested.

These are only tested: reading and writing timings, measuring the pace, deciding what's a hitch, a spike or a rough stretch and where a stutter ends, finding patterns, and all that the page draws and does, such as telling you whether it used your start times. The division into stutters and judder is compared with a slow model. The page's tests read its figures and shapes back, and compare them with small sessions that were worked out by hand. No capture from a real game was at hand to try.

## The code

site/src/rules has the rules, with no vars or views. Begin with display.stet. site/src/state has what the page remembers, and site/src/views has what it draws.

It uses Stet's look, data table, dialogs, gestures, icons, shortcuts, toasts, tooltips and uploads. It leaves two parts that might have fit. extra/zoomable magnifies a picture both ways, while the close-up stretches only time and redraws as it does. widgets/range_slider can't pick a quarter of a second out of an hour.
