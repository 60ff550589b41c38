import icons { Icon }
import widgets/dialog
import widgets/shortcuts
import ../rules/blame { Cause }
import ../state/commands

table meaning(cause: Cause) -> Str {
  :processor  => "It didn't hand the frame over in time for graphics to do its usual work."
  :graphics   => "It took too long to finish by the tick at which the frame was due."
  :late_start => "The game waited too long to begin the frame, as when its limiter drifts."
  :bunching   => "No frame was late, but too many finished between two ticks."
}

pub view Help() {
  <dialog.Sheet side={:right} aria-label="How it works" on.close={commands.close_help()}>
    <header>
      <h2>"How it works"</h2>
      <button class="icon ghost" aria-label="Close" on.click={commands.close_help()}>
        <Icon name={icons.x}/>
      </button>
    </header>
    <p>
      "The processor prepares each frame, and then graphics draws it. At every refresh tick, the "
      "display shows the newest finished frame. If there's no new one, the old one "
      <b>"repeats"</b> ". A frame that's overtaken before a tick is " <b>"skipped"</b> "."
    </p>
    <p>
      "A " <b>"hitch"</b> " is a run of more repeats or skips than the game's usual pace explains. "
      "Hitches within 200 ms of each other are one "
      <b>"stutter"</b>
      ". Five or more stutters with "
      "one cause are a " <b>"pattern"</b> " if they keep time too well for chance."
    </p>
    <p>
      "Hitches that keep coming, at most 1 second apart, for over 3 seconds are a "
      <b>"rough stretch"</b> ". There only a " <b>"spike"</b> " begins a stutter: a hitch whose "
      "late frame came over one and a half usual intervals after the one before. The stutter "
      "takes in each hitch up to 200 ms after its latest spike."
    </p>
    <p>
      "The other hitches of a rough stretch are " <b>"judder"</b> ", as when a game just misses "
      "its display's rate. A player feels it, but it isn't counted in stutters or patterns."
    </p>
    <p>
      "A stutter that would last over 3 seconds is divided. Each spike in it begins a new one if it "
      "comes over 50 ms after the hitch before it, or freezes for over twice as long as the spike "
      "before it."
    </p>
    <p>
      "A " <b>"slowdown"</b> " is over 2 seconds in which the frames, taken by twelves, usually "
      "last more than one and a half times the session's average. It's the same at every refresh "
      "rate, and may overlap stutters and judder."
    </p>
    <p>
      "A session " <b>"runs unevenly"</b> " if a frame usually lasts over 1.1 ticks and under 1.9, "
      "so that some frames stay twice as long as others. That alone makes no hitch."
    </p>
    <p>
      "A frame is " <b>"backed up"</b> " if five or more earlier frames are unfinished when it "
      "starts. Such a queue can hide a freeze, so check the columns and their units."
    </p>
    <p>
      "The " <b>"verdict"</b> " gives the first of these that's true: the session has stutters "
      "left, slows down, judders, runs unevenly, has frames that back up or has hidden stutters. "
      "Only if none is true does it say “never stutters”."
    </p>
    <HidingShortStutters/>
    <h3>"Causes"</h3>
    <dl class="causes">
      for cause in Cause.all {
        <dt class="dotted cause-{cause.name}">{cause.label}</dt>
        <dd class="muted">{meaning(cause)}</dd>
      }
    </dl>
    <h3>"Keys"</h3>
    <shortcuts.Sheet commands={commands.all}/>
    <OpeningACapture/>
  </dialog.Sheet>
}

view HidingShortStutters() {
  <h3>"Hiding short stutters"</h3>
  <p>
    <b>"Hide freezes under"</b> ", above the list, takes a whole number of ms from 1 to 1000. A "
    "stutter is hidden if its longest freeze, before it's rounded, is under that limit, whatever "
    "its cause. Blank hides nothing. The limit outlasts a change of rate or session, and a reload."
  </p>
  <p>
    "The verdict, the strip, the diagnosis and the list go by the stutters that are left, and the "
    "summary counts the hidden ones. Patterns are still found among them all, so a row may count "
    "“×8 of 11”. The close-up's frames, the totals, the judder, the slowdowns and a download stay "
    "the same."
  </p>
}

view OpeningACapture() {
  <h3>"Opening a capture"</h3>
  <p>
    "The "
    <b>"table"</b>
    " begins at the first line, of the first 50 that aren't blank, that names "
    "a processor and a graphics column. Failing that, it begins at the first that doesn't start "
    "with #, and you can pick another. That line is the header if it names those columns or has no "
    "number. A line that repeats the header ends the table. The preview counts the lines left out."
  </p>
  <p>
    "Choose any " <b>"column"</b> " for the processor and for graphics, each in seconds, ms, µs or "
    "ns. Times are rounded to the nearest microsecond. Names such as " <code>"cpu"</code> ", "
    <code>"game thread"</code> ", " <code>"gpu_us"</code> ", " <code>"start"</code> ", "
    <code>"time in seconds"</code> " and " <code>"frame time"</code> " set the choices at first. "
    "Yours carry over to the next text with the same header, until a reload."
  </p>
  <p>
    "A start column places each frame. So does a " <b>"frame time"</b> ", which runs from its "
    "row's start to the next frame's. Both override the cap. With neither, frames run back to back "
    "or at the cap."
  </p>
  <p>
    "If an " <code>"application"</code> " column has several " <b>"programs"</b> ", pick one. The "
    "others' rows are left out before any time is read. If a " <code>"process id"</code> " or "
    <code>"pid"</code> " column gives an application several values, each is a program of its own."
  </p>
  <p>
    "A processor or graphics time that's blank or NA is " <b>"filled in"</b> " from the nearest "
    "earlier frame that has one, or else the nearest later. That's a guess, so it's marked ≈ among "
    "the first frames, counted in the summary and downloaded as NA. Timings are refused if over a "
    "tenth of one column is missing, or any start or frame time."
  </p>
  <p>"The open session changes only when you press “Find stutters”."</p>
}
