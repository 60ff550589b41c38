// The choices that say how a capture is read.
import ../rules/wording { count }
import ../state/draft

pub view Choices() {
  source = draft.source else return

  if source.offers_programs() { <Programs programs={source.programs}/> }
}

view Programs(programs: Map<Text, Int>) {
  <fieldset>
    <legend>"Program"</legend>
    <div id="programs">
      for name, rows in programs key name row_height 28 {
        <label>
          <input
            type="radio"
            name="program"
            checked={draft.program == name}
            on.change={draft.set_program(name)}
          />
          "{if name.is_empty() { "No name" } else { name }}, {count(rows, "row")}"
        </label>
      }
    </div>
  </fieldset>
}
