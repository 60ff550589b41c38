// Timings that someone has typed, pasted or chosen, and the dialog that holds them.
import ../rules/paste { Age, Caret, longest_editable }
import ./navigation
import ./reading
import ./saved { Own }

const largest_file = 256_000_000
const pasted_name = "Pasted timings"

pub var is_open = false
pub var text = ""
pub var name = pasted_name
pub var file_problem: Text? = none
var age = Age.new

pub live is_editable = @text.size <= longest_editable

pub fn show() {
  if not @is_open and @age == :new and not @text.is_empty() { @age = :cancelled }
  @is_open = true
}

pub fn close() {
  @is_open = false
  @file_problem = none
}

// Typing changes the same timings, so even a table with no header keeps its choices.
pub fn type_text(text: Str) {
  (@text, @name, @file_problem, @age) = (text, pasted_name, none, :new)
  reading.recall_line()
}

pub fn set_text(text: Str, name: Str = pasted_name) {
  reading.forget_headless()
  type_text(text)
  @name = name
}

pub fn take_paste(event: TextEvent) {
  // A list counts as a text field too, but it has no caret to paste at.
  in_field = if @is_open { Caret.in_dialog } else { :in_page }
  apply_paste(event, if event.selection is none { :nowhere } else { in_field })
}

pub fn take_paste_in_field(event: TextEvent, field: Str) {
  event.stop_propagation()

  // Even a paste that the browser inserts may be from another table.
  reading.forget_headless()
  apply_paste(event, :in_draft, field: field)
}

// `field` is what the draft's field holds, if the caret is there.
fn apply_paste(event: TextEvent, caret: Caret, field: Str = "") {
  is_over_selection = event.selection is some((from, to)) and from != to
  pasted: Text = match paste.effect_of(event.text, caret, @age, is_over_selection) {
    :is_left_to_browser => return
    :is_inserted => {
      (from, to) = event.selection else panic("a textarea reports its selection")
      "{field[..from]}{event.text}{field[to..]}"
    }
    :replaces => event.text
    :replaces_as_typed => paste.as_typed(event.text)
  }

  event.prevent_default()
  show()
  set_text(pasted)
}

pub action take_files(files: List<File>) {
  restart if running

  file = files.first() else return
  show()
  if Files.size(file) > largest_file {
    @file_problem = "{Files.name(file)} is over 256 MB."
  } else if await Files.read_text(file) is some(contents) {
    set_text(contents, name: Files.name(file))
  } else {
    @file_problem = "{Files.name(file)} isn't UTF-8 text."
  }
}

pub fn submit() {
  :ready(parsed) = reading.outcome else return
  navigation.open_own(Own { name: @name, recording: parsed.recording, gaps: parsed.gaps })
  @age = :opened
  close()
}
