// Says in words what went wrong in the chosen stutter, or hitch of judder.
import icons { Icon }
import ../rules/blame { Cause, Miss }
import ../rules/hitches { Hitch, freeze_of }
import ../rules/wording { count, exact_clock, frame_number, length }
import ../state/navigation
import ../state/selection { Chosen }
import ../state/session

pub view Diagnosis() {
  total = session.left.size

  <section class="panel" aria-label="Diagnosis">
    <header>
      <span id="position" class="muted">
        if selection.stutter_at is some(at) {
          start = session.analysis.stutters[at].start
          number = session.left.partition_point(other => other <= at)
          "Stutter {number.with_commas()} of {total.with_commas()}, at {exact_clock(start)}"
        } else if selection.chosen is some(chosen) {
          "Judder at {exact_clock(session.display.rate.time_of(chosen.hitch.first_bad_tick()))}"
        } else {
          "{count(total, "stutter")}"
        }
      </span>
      <Stepper
        noun="stutter"
        previous={navigation.previous}
        next={navigation.next}
        on.step={navigation.go_to(value)}
      />
    </header>
    <div class="finding" aria-live="polite">
      if selection.chosen is some(chosen) {
        <Finding chosen={chosen}/>
      } else {
        <Overview/>
      }
    </div>
  </section>
}

// What there is to say while no hitch is chosen.
view Overview() {
  has_hidden = session.hidden_count > 0
  no_stutter = if has_hidden { "No stutter is left" } else { "No hitch stands out as a stutter" }

  match session.verdict {
    :stutters(_) => {
      <h3>
        if has_hidden { "No stutter is chosen" } else { "No stutter here at this rate" }
      </h3>
      <p class="muted">"Pick one from the strip or the list, or step to the next."</p>
    }
    :slows_down(_) => {
      <h3>"It slows down"</h3>
      <p class="muted">
        "{no_stutter}, but the game runs well under its average pace where "
        "the strip marks a slowdown."
        if not session.analysis.judder.is_empty() { " It also judders. Press J to see where." }
      </p>
    }
    :judders => {
      <h3>"It judders at this rate"</h3>
      <p class="muted">"{no_stutter}. Click the judder in the strip, or press J, to see one."</p>
    }
    :runs_unevenly => {
      <h3>"It runs unevenly at this rate"</h3>
      <p class="muted">
        if has_hidden { "No stutter is left. " } else { "No one frame is to blame. " }
        "A faster game, or a refresh rate that fits its pace, would even it out."
      </p>
    }
    :backs_up => {
      <h3>"Its frames back up"</h3>
      <p class="muted">
        "{no_stutter}, but a freeze can be lost behind frames that are waiting for graphics. "
        "Check the columns and their units, under “Paste timings”."
      </p>
    }
    :all_hidden => {
      <h3>"Every stutter is hidden"</h3>
      <p class="muted">"Lower the limit above the list, or clear it, to see them."</p>
    }
    :smooth => {
      <h3>"Nothing to fix"</h3>
      <p class="muted">
        "On this display, no frame stayed longer or jumped further than the game's pace explains."
      </p>
    }
  }
}

view Finding(chosen: Chosen) {
  hitches = session.analysis.hitches_of(chosen.owner)

  <h3 id="headline" class="cause-{chosen.cause.name}">
    if chosen.miss is some(miss) {
      "{accusation(chosen.cause)} " <em>{length(miss.lateness(chosen.cause))}</em>
    } else {
      "{accusation(chosen.cause)}"
    }
  </h3>
  <p id="story">{story(chosen.hitch, chosen.miss)}</p>
  if chosen.miss is some(miss) { <Stages late={chosen.hitch.held + 1} miss={miss}/> }
  <footer>
    <span id="recurrence" class="badge">
      if chosen.owner is :stutter(stutter) and session.analysis.pattern_of(stutter) is some(at) {
        "Recurs every {length(session.analysis.patterns[at].period)}"
      } else if chosen.owner == :judder {
        "Judder"
      } else {
        "Irregular"
      }
    </span>
    if hitches.size > 1 {
      <HitchStepper hitches={hitches} at={chosen.hitch_at}/>
    }
  </footer>
}

table accusation(cause: Cause) -> Str {
  :processor  => "The processor missed its deadline by"
  :graphics   => "Graphics missed its deadline by"
  :late_start => "The game started a frame late by"
  :bunching   => "Frames finished too close together"
}

fn story(hitch: Hitch, miss: Miss?) -> Text {
  skipped =
    "{count(hitch.skipped(), "frame")} {if hitch.skipped() == 1 { "was" } else { "were" }} skipped"
  missed = miss
    else return "No deadline was missed, but {skipped} because frame {frame_number(hitch.next)} was ready by the same tick."

  ticks = count(hitch.repeats() + 1, "tick")
  "Frame {frame_number(hitch.held + 1)} finished {length(missed.overrun())} after its tick. "
    + "The frame before stayed for {ticks} ({length(freeze_of(session.display, hitch))})"
    + (if hitch.skipped() > 0 { ", and then {skipped}." } else { "." })
}

view Stages(late: Int, miss: Miss) {
  frame = session.display.recording.frames.get(late) else return
  usual = session.pace.at(late)
  longest = [frame.cpu, frame.gpu, usual.cpu, usual.gpu, 1].max() else 1

  <ul id="stages">
    if miss.late_start > 0 {
      <li class="cause-late_start">
        <span class="dotted">"Late start"</span> " " <b>"+{length(miss.late_start)}"</b>
      </li>
    }
    <Stage
      cause={:processor}
      took={frame.cpu}
      usual={usual.cpu}
      longest={longest}
      share={miss.processor}
    />
    <Stage
      cause={:graphics}
      took={frame.gpu}
      usual={usual.gpu}
      longest={longest}
      share={miss.graphics}
    />
  </ul>
}

view Stage(cause: Cause, took: Int, usual: Int, longest: Int, share: Int) {
  <li class="cause-{cause.name}">
    <span>
      "{cause.label} {length(took)} " <span class="muted">"(usually {length(usual)})"</span>
    </span>
    " "
    if share > 0 { <b>"+{length(share)}"</b> } else { <span class="muted">"no delay"</span> }
    <span class="meter" aria-hidden="true">
      <span class="took" style.width="{100.0 * F64(took) / F64(longest)}%"></span>
      <span class="usual" style.left="{100.0 * F64(usual) / F64(longest)}%"></span>
    </span>
  </li>
}

view HitchStepper(hitches: [Hitch], at: Int) {
  <span id="hitch" class="muted end">
    "Hitch {(at + 1).with_commas()} of {hitches.size.with_commas()}"
  </span>
  <Stepper
    noun="hitch"
    previous={if at > 0 { some(at - 1) } else { none }}
    next={if at + 1 < hitches.size { some(at + 1) } else { none }}
    on.step={navigation.go_to_hitch(hitches[value])}
  />
}

view Stepper(noun: Str, previous: Int?, next: Int?, on.step: Int) {
  <span class="stepper">
    <button
      class="icon small"
      aria-label="Previous {noun}"
      disabled={previous is none}
      on.click={on.step(previous else return)}
    >
      <Icon name={icons.chevron_left}/>
    </button>
    <button
      class="icon small"
      aria-label="Next {noun}"
      disabled={next is none}
      on.click={on.step(next else return)}
    >
      <Icon name={icons.chevron_right}/>
    </button>
  </span>
}
