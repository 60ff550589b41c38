import browser
import icons { Icon }
import ../rules/rate { Rate, hertz }
import ../rules/samples { Sample }
import ../rules/timings
import ../rules/wording { rate_number }
import ../state/commands
import ../state/draft
import ../state/navigation
import ../state/session

const common_rates: List<Rate> = [30, 60, 75, 120, 144, 240].map(whole => hertz(whole))

pub view TopBar() {
  <header>
    <h1><img src="/icon.svg" alt=""/>"Frame Stutter Viewer"</h1>
    <RatePicker/>
    <SessionPicker/>
    <button
      class="icon"
      aria-label="Download these timings"
      data-tip="Download these timings"
      on.click={download()}
    >
      <Icon name={icons.download}/>
    </button>
    <button class="primary" on.click={draft.show()}>
      <Icon name={icons.clipboard_paste}/>"Paste timings"
    </button>
    <button
      class="icon ghost help"
      aria-label="How it works"
      data-tip="How it works"
      on.click={commands.run(:help)}
    >
      <Icon name={icons.info}/>
    </button>
  </header>
}

fn download() {
  Files.download(
    File([timings.write(session.display.recording, session.gaps)], "frame-timings.csv")
  )
}

view SessionPicker() {
  chosen = "{session.sample?.name else "own"}"

  <select aria-label="Session" value={chosen} on.change={navigation.open(Sample.from_name(value))}>
    if session.own is some(own) { <option value="own">{own.name}</option> }
    <optgroup label="Generated sessions">
      for sample in Sample.all { <option value={sample.name}>{sample.title}</option> }
    </optgroup>
  </select>
}

fn other_rate_text(rate: Rate) -> Text {
  if common_rates.has(rate) { "" } else { rate_number(rate) }
}

view RatePicker() {
  var typed = other_rate_text(session.display.rate)
  var is_refused = false

  fn choose(rate: Rate) {
    @typed = other_rate_text(rate)
    @is_refused = false
    navigation.set_rate(rate)
  }

  fn choose_typed() {
    chosen = if @typed.is_blank() { some(session.display.rate) } else { Rate.parse(@typed) }
    if chosen is some(rate) { choose(rate) } else { @is_refused = true }
  }

  <div class="rates" role="group" aria-label="Refresh rate">
    <span class="muted">"Display Hz"</span>
    <div class="segmented">
      for rate in common_rates key rate.centihertz {
        <button
          aria-label="{rate_number(rate)} Hz"
          aria-pressed={session.display.rate == rate}
          on.click={choose(rate)}
        >
          {rate_number(rate)}
        </button>
      }
    </div>
    <div class="other">
      <input
        aria-label="Other refresh rate"
        aria-invalid={@is_refused}
        inputmode="decimal"
        placeholder="Other"
        value={edit @typed}
        on.change={choose_typed()}
      />
      if @is_refused {
        <small class="danger" role="alert">"Enter a rate from 10 to 1000."</small>
      }
    </div>
  </div>
}
