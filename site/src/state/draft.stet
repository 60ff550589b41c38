// Timings that someone has typed, pasted or chosen, and the dialog that holds them.
import ./navigation
import ./reading
import ./saved { Own }

// A browser takes many seconds to lay out an hour's rows in a text field, so longer text stays out.
const longest_editable = 100_000
const largest_file = 256_000_000
const pasted_name = "Pasted timings"
const line_ends = ascii_set("\r\n")

pub var is_open = false
pub var text = ""
pub var name = pasted_name
pub var file_problem: Text? = none
var was_submitted = false

// Whether the dialog opened on this text, and nothing has changed it since.
var is_left_over = false

pub live is_editable = @text.size <= longest_editable

pub fn show() {
  if not @is_open { @is_left_over = not @text.is_empty() }
  @is_open = true
}

pub fn close() {
  @is_open = false
  @is_left_over = false
  @file_problem = none
}

// Typing changes the same timings, so even a table with no header keeps its choices.
pub fn type_text(text: Str) {
  (@text, @name, @file_problem) = (text, pasted_name, none)
  (@was_submitted, @is_left_over) = (false, false)
  reading.recall_line()
}

pub fn set_text(text: Str, name: Str = pasted_name) {
  reading.forget_headless()
  type_text(text)
  @name = name
}

// Several lines that are pasted on text that's left over are another capture, and not more of it.
fn is_another_capture(event: TextEvent) -> Bool {
  is_over_selection = event.selection is some((from, to)) and from != to
  @is_left_over
    and not is_over_selection
    and event.text.split_in(line_ends).count(part => not part.is_blank()) >= 2
}

// Outside the draft's own field, a paste replaces the draft, unless it's meant for another field.
pub fn take_paste(event: TextEvent) {
  // A list counts as a text field too, but it has no caret to paste at.
  fits_field = event.selection is not none and event.text.size <= longest_editable
  if event.text.is_blank() or (fits_field and not is_another_capture(event)) { return }

  event.prevent_default()
  show()
  set_text(event.text)
}

pub fn take_paste_in_field(event: TextEvent, field: Str) {
  event.stop_propagation()
  reading.forget_headless()
  if event.text.size > longest_editable {
    // A long paste goes where the field would have put it. The result can't be seen, so it's never
    // joined to the timings that were opened last.
    event.prevent_default()
    (from, to) = event.selection else panic("a textarea reports its selection")
    replaces = @was_submitted or is_another_capture(event)
    set_text(if replaces { event.text } else { "{field[..from]}{event.text}{field[to..]}" })
  } else if is_another_capture(event) {
    // Its lines end as they would if the field had taken it.
    event.prevent_default()
    set_text(event.text.replace("\r\n", "\n").replace("\r", "\n"))
  }
}

pub action take_files(files: List<File>) {
  restart if running

  file = files.first() else return
  show()
  if Files.size(file) > largest_file {
    @file_problem = "{Files.name(file)} is over 256 MB."
  } else if await Files.read_text(file) is some(contents) {
    set_text(contents, name: Files.name(file))
  } else {
    @file_problem = "{Files.name(file)} isn't UTF-8 text."
  }
}

pub fn submit() {
  :ready(parsed) = reading.outcome else return
  navigation.open_own(Own { name: @name, recording: parsed.recording, gaps: parsed.gaps })
  @was_submitted = true
  close()
}
