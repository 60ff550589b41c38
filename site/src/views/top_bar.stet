import ../rules/rate { Rate, hertz }
import ../rules/samples { Sample }
import ../rules/wording { rate_number }
import ../state/session

const common_rates: List<Rate> = [30, 60, 75, 120, 144, 240].map(whole => hertz(whole))

pub view TopBar() {
  <header>
    <h1><img src="/icon.svg" alt=""/>"Frame Stutter Viewer"</h1>
    <RatePicker/>
    <select aria-label="Session" value={session.sample} on.change={session.open(value)}>
      for sample in Sample.all { <option value={sample.name}>{sample.title}</option> }
    </select>
  </header>
}

view RatePicker() {
  var typed = ""
  var is_refused = false

  fn choose(rate: Rate) {
    @typed = if common_rates.has(rate) { "" } else { rate_number(rate) }
    @is_refused = false
    session.set_rate(rate)
  }

  fn choose_typed() {
    chosen = if @typed.is_blank() { some(session.display.rate) } else { Rate.parse(@typed) }
    if chosen is some(rate) { choose(rate) } else { @is_refused = true }
  }

  <div class="rates" role="group" aria-label="Refresh rate">
    <span class="muted">"Display Hz"</span>
    <div class="segmented">
      for rate in common_rates key rate.centihertz {
        <button
          aria-label="{rate_number(rate)} Hz"
          aria-pressed={session.display.rate == rate}
          on.click={choose(rate)}
        >
          {rate_number(rate)}
        </button>
      }
    </div>
    <input
      aria-label="Other refresh rate"
      aria-invalid={@is_refused}
      inputmode="decimal"
      placeholder="Other"
      value={edit @typed}
      on.change={choose_typed()}
    />
    if @is_refused {
      <small class="danger" role="alert">"Enter a rate from 10 to 1000."</small>
    }
  </div>
}
