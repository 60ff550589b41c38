// Timings that someone has pasted or chosen, and hasn't opened yet.
import ../rules/rate { Rate }
import ../rules/timings { Parsed }
import ./navigation
import ./saved { Own }

// A browser takes many seconds to lay out an hour's rows in a text field, so longer text stays out.
const longest_editable = 100_000
const largest_file = 256_000_000
const pasted_name = "Pasted timings"

pub var is_open = false
pub var text = ""
pub var name = pasted_name
pub var cap = ""
var file_problem: Text? = none
var was_submitted = false

pub type Reading = blank | refused(Text) | ready(Parsed)

pub live is_editable = @text.size <= longest_editable

pub live reading = if @file_problem is some(problem) {
  Reading.refused(problem)
} else {
  interpret(@text, @cap)
}

fn interpret(text: Str, cap: Str) -> Reading {
  limiter = Rate.parse(cap)
  if limiter is none and not cap.is_blank() {
    return :refused("Give a frame cap from 10 to 1000, or leave it blank.")
  }

  if text.is_blank() { return :blank }
  parsed = timings.parse(text, cap: limiter) catch problem { return :refused(problem.message()) }
  :ready(parsed)
}

pub fn show() { @is_open = true }

pub fn close() {
  @is_open = false
  @file_problem = none
}

pub fn set_cap(cap: Str) { @cap = cap }

pub fn set_text(text: Str, name: Str = pasted_name) {
  (@text, @name, @file_problem, @was_submitted) = (text, name, none, false)
}

// Outside the draft's own field, a paste replaces the draft, unless it's a short one in a field.
pub fn take_paste(event: TextEvent) {
  if event.text.is_blank() or (event.in_text_field and event.text.size <= longest_editable) {
    return
  }

  event.prevent_default()
  set_text(event.text)
  show()
}

// A long paste goes where the draft's field would have put it. The result can't be seen, so it
// isn't joined to timings that are only left over from last time.
pub fn take_paste_in_field(event: TextEvent, field: Str) {
  event.stop_propagation()
  if event.text.size <= longest_editable { return }

  event.prevent_default()
  (from, to) = event.selection else panic("a textarea reports its selection")
  set_text(if @was_submitted { event.text } else { "{field[..from]}{event.text}{field[to..]}" })
}

pub action take_files(files: List<File>) {
  restart if running

  file = files.first() else return
  show()
  if Files.size(file) > largest_file {
    @file_problem = "{Files.name(file)} is over 256 MB."
  } else if await Files.read_text(file) is some(contents) {
    set_text(contents, name: Files.name(file))
  } else {
    @file_problem = "{Files.name(file)} isn't UTF-8 text."
  }
}

pub fn submit() {
  :ready(parsed) = @reading else return
  navigation.open_own(Own { name: @name, recording: parsed.recording, gaps: parsed.gaps })
  @was_submitted = true
  close()
}
