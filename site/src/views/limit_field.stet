// The field that sets the limit on freezes.
import ../rules/limit
import ../state/navigation
import ../state/session

pub view LimitField() {
  var typed = limit.write(session.limit)
  var is_refused = false

  fn choose_typed() {
    chosen = limit.parse(@typed)
    @is_refused = chosen is none and not @typed.is_blank()
    if not @is_refused { navigation.set_limit(chosen) }
  }

  <div class="limit">
    <label for="limit">"Hide freezes under"</label>
    <input
      id="limit"
      aria-describedby="limit-unit"
      aria-invalid={@is_refused}
      autocomplete="off"
      inputmode="numeric"
      value={edit @typed}
      on.change={choose_typed()}
    />
    <span id="limit-unit" class="muted">"ms"</span>
    if @is_refused {
      <small class="danger" role="alert">"Enter a whole number from 1 to 1000."</small>
    }
  </div>
}
