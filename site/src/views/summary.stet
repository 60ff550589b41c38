// The verdict on the whole session, and the figures behind it.
import ../rules/limit as limits
import ../rules/slowdowns { longest_of }
import ../rules/wording { exact_clock, length, rate_number }
import ../state/session

pub view Summary() {
  (display, analysis) = (session.display, session.analysis)
  (judder, hidden) = (analysis.judder.size, session.hidden_count)

  <section aria-label="Summary">
    <hgroup>
      <h2 id="verdict">
        if display.recording.average_fps() is some(fps) {
          "Averages {fps.to_fixed(1)} fps, "
          match session.verdict {
            :stutters(count) => { "but " <em>"stutters {times(count)}"</em> }
            :slows_down(count) => { "but " <em>"slows down {times(count)}"</em> }
            :judders => { "but " <em>"judders"</em> }
            :runs_unevenly => { "but " <em>"runs unevenly"</em> }
            :backs_up => { "but " <em>"its frames back up"</em> }
            :all_hidden => "with no stutter of {limits.write(session.limit)} ms or more"
            :smooth => { "and " <em class="smooth">"never stutters"</em> }
          }
        } else {
          "Too short to have a frame rate"
        }
      </h2>
      <p id="cadence">
        "{length(display.duration())} at {rate_number(display.rate)} Hz. "
        {cadence(session.pace.overall_interval(), display.rate.interval(), analysis.runs_unevenly)}
      </p>
      if session.limit is some(limit) and hidden > 0 {
        <p id="hidden">
          "{wording.count(hidden, "stutter")} under {limit} ms "
          if hidden == 1 { "is hidden." } else { "are hidden." }
        </p>
      }
      if longest_of(analysis.slowdowns) is some(longest) {
        <p id="slowdowns">
          "{wording.count(analysis.slowdowns.size, "slowdown")}, "
          if analysis.slowdowns.size > 1 { "the longest " }
          "from {exact_clock(longest.start)} for {length(longest.length())} "
          "at {longest.fps().to_fixed(1)} fps."
        </p>
      }
      if judder > 0 {
        <p id="judder">
          if judder == 1 { "1 hitch is" } else { "{judder.with_commas()} hitches are" }
          " judder: the small, frequent slips of a rough stretch."
        </p>
      }
      if analysis.backed_up > 0 {
        <p id="backed-up">{wording.backed_up(analysis.backed_up)}</p>
      }
      if session.gaps.count() > 0 {
        <p id="filled">{wording.filled_in(session.gaps.count())}</p>
      }
    </hgroup>
    <dl id="totals">
      <Figure name="Frames" amount={display.frame_count()}/>
      <Figure name="Shown" amount={analysis.tally.shown}/>
      <Figure name="Skipped" amount={analysis.tally.skipped}/>
      <Figure name="Repeats" amount={analysis.tally.repeats}/>
    </dl>
  </section>
}

view Figure(name: Str, amount: Int) {
  <div><dt>{name}</dt><dd>{amount.with_commas()}</dd></div>
}

fn times(count: Int) -> Text {
  if count == 1 { "once" } else { "{count.with_commas()} times" }
}

// Says how the game's pace fits the display, since that decides which repeats and skips are normal.
fn cadence(frame_interval: Int, tick_interval: Int, runs_unevenly: Bool) -> Text {
  if frame_interval == 0 { return "" }
  ticks = F64(frame_interval) / F64(tick_interval)
  if runs_unevenly {
    "A frame usually lasts {ticks.to_fixed(1)} ticks. The game is slower than its display, so some "
      + "frames stay twice as long as others."
  } else if ticks > 1.1 {
    "A frame usually lasts {ticks.to_fixed(1)} ticks, so some repeats are normal."
  } else if 1.0 / ticks > 1.1 {
    "A tick usually brings {(1.0 / ticks).to_fixed(1)} frames, so some skips are normal."
  } else {
    "At this pace, each tick should bring one new frame."
  }
}
