import icons { Icon }
import uploads
import widgets/dialog
import ../rules/omissions { LeftOut }
import ../rules/timings { Parsed }
import ../rules/wording { length, listed }
import ../state/draft
import ../state/reading
import ./choices { Choices }
import ./first_frames { FirstFrames }

pub view PasteDialog() {
  <dialog.Dialog id="own-timings" aria-label="Your own timings" on.close={draft.close()}>
    <form on.submit={draft.submit()} on.paste={draft.take_paste(event)}>
      <h2>"Your own timings"</h2>
      <p class="muted">
        "Give a row for each frame, with its processor time and then its graphics time, or a "
        "capture just as your profiler wrote it. "
        "Nothing leaves this page."
      </p>
      <div class="parts">
        <Timings/>
        <div class="choices stack"><Choices/><Cap/></div>
        <div>
          <Preview/>
          if reading.outcome is :ready(parsed) { <FirstFrames parsed={parsed}/> }
        </div>
      </div>
      <footer>
        <uploads.FileButton class="choose" multiple={false} on.files={draft.take_files(value)}>
          <Icon name={icons.folder_open}/>"Choose a file"
        </uploads.FileButton>
        <button type="button" class="ghost" on.click={draft.close()}>"Cancel"</button>
        <button class="primary" disabled={reading.outcome is not :ready(_)}>"Find stutters"</button>
      </footer>
    </form>
  </dialog.Dialog>
}

view Timings() {
  if draft.is_editable {
    <textarea
      aria-label="Timings"
      autofocus
      spellcheck="false"
      placeholder="cpu, gpu\n5.2, 7.1\n5.4, 6.9\n31.8, 7.0"
      value={draft.text}
      on.input={draft.type_text(value)}
      on.paste={draft.take_paste_in_field(event, value)}
    ></textarea>
  } else {
    <div class="attached row">
      <Icon name={icons.file_text}/>
      <span>"{draft.name}, {(draft.text.size / 1000).with_commas()} KB"</span>
      <button type="button" class="small end" on.click={draft.set_text("")}>"Remove"</button>
    </div>
  }
}

view Cap() {
  <label>
    "Frame cap"
    <input
      aria-label="Frame cap"
      inputmode="decimal"
      placeholder="None"
      value={reading.cap}
      on.input={reading.set_cap(value)}
    />
    <small>
      "The game's limit, in fps. A frame that misses one of its beats waits for the next. With "
      "no cap and no start or frame-time column, frames run back to back."
    </small>
  </label>
}

view Preview() {
  <p id="preview" role="status" class.danger={reading.outcome is :refused(_)}>
    match reading.outcome {
      :blank => <span class="muted">
        "You can also paste, or drop a file, anywhere on the page."
      </span>
      :waiting(message) | :refused(message) => "{message}"
      :ready(parsed) => {
        recording = parsed.recording
        "{wording.count(recording.frames.size, "frame")} over {length(recording.last().finish())}"
        if recording.average_fps() is some(fps) { ", averaging {fps.to_fixed(1)} fps" }
        ". {placement(parsed)}"
        if parsed.names is some(names) {
          " Columns read: "
          if (names.place, parsed.placer) is (some(name), some(placer)) {
            "“{name}” for the {placer.noun}, "
          }
          "“{names.cpu}” for the processor and “{names.gpu}” for graphics."
        }
        {omitted(parsed.left_out)}
        if parsed.gaps.count() > 0 { " {wording.filled_in(parsed.gaps.count())}" }
        backed_up = recording.backed_up_count()
        if backed_up > 0 { " {wording.backed_up(backed_up)}" }
      }
    }
  </p>
}

fn omitted(left_out: LeftOut) -> Text {
  parts = [
    (left_out.above, "above the table"),
    (left_out.of_others, "from other programs"),
    (left_out.in_empty_rows, "of empty cells"),
    (left_out.after, "after the table"),
  ]
    .filter(part => part.0 > 0)
    .map(((amount, place)) => "{wording.count(amount, "line")} {place}")
  if parts.is_empty() { "" } else { " Left out: {listed(parts)}." }
}

fn placement(parsed: Parsed) -> Text {
  if parsed.placer is some(placer) { return "The {placer.column_noun} placed the frames." }
  why = if parsed.overrules_header {
    "You chose neither kind of column"
  } else {
    "No start column was found"
  }

  how = if parsed.is_capped {
    "the frame cap placed the frames"
  } else {
    "the frames run back to back"
  }

  "{why}, so {how}."
}
