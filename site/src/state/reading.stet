// Reads the draft, by the choices that someone has made for it.
import ../rules/capture { Capture }
import ../rules/choices { Choices, Memory }
import ../rules/columns { Columns }
import ../rules/heading { Heading }
import ../rules/programs { Program }
import ../rules/rate { Rate }
import ../rules/timings { Parsed, Problem }
import ./draft

pub var cap = ""
pub var line = ""
var memory = Memory()

pub type Outcome = blank | waiting(Text) | refused(Text) | ready(Parsed)
type Top = found(Heading) | missing(Problem)

// The text is read in stages, so that a choice only repeats the work that depends on it.
live lines = draft.text.lines()
live picked_line = line_index(@line, @lines.size)

live first_line = if @picked_line is some(at) {
  heading.first_row_from(@lines, at)
} else {
  heading.find(@lines)
}

live top = Top.found(timings.heading_at(@lines, @first_line)) catch problem { Top.missing(problem) }

live chosen: Choices? = if @top is :found(found) { @memory.choices_for(found) } else { none }
live layout = @chosen?.layout
pub live program: Program? = @chosen?.program

pub live source: Capture? = if (@top, @layout) is (:found(found), some(layout)) {
  Capture(@lines, found, layout)
} else {
  none
}

pub live outcome = interpret()

fn interpret() -> Outcome {
  if draft.file_problem is some(problem) { return :refused(problem) }
  limiter = Rate.parse(@cap)
  if limiter is none and not @cap.is_blank() {
    return :refused("Give a frame cap from 10 to 1000, or leave it blank.")
  }

  if draft.text.is_blank() { return :blank }
  if @picked_line is none and not @line.is_blank() {
    return :refused("Give a line from 1 to {@lines.size.with_commas()}, or leave it blank.")
  }

  if @top is :missing(problem) { return :refused(problem.message()) }
  found = @source else panic("a table that was found is divided into rows")
  parsed = timings.read(found, @program, limiter) catch problem {
    is_choice = problem is :unknown_columns | :unknown_program
    return if is_choice { :waiting(problem.message()) } else { :refused(problem.message()) }
  }

  :ready(parsed)
}

fn line_index(typed: Str, line_count: Size) -> Size? {
  number = try typed.trim().to_int()
  if 1 <= number <= line_count { number - 1 } else { none }
}

pub fn set_cap(cap: Str) { @cap = cap }

pub fn set_line(typed: Str) {
  if @picked_line is not none and @top is :found(found) { @memory.forget_line(@lines[found.from]) }
  @line = typed
  if @picked_line is not none and @top is :found(found) { @memory.keep_line(@lines, found) }
}

pub fn set_layout(layout: Columns) { choose(Choices { layout, program: @program }) }

pub fn set_program(picked: Program) {
  choose(Choices { layout: @layout else return, program: picked })
}

fn choose(choices: Choices) {
  if @top is :found(found) { @memory.keep_choices(found, choices) }
}

// Once the text has changed, the table begins at whichever line was picked for text like it.
pub fn recall_line() {
  @line = @memory.line_for(@lines).map(at => "{at + 1}") else ""
}

pub fn forget_headless() { @memory.forget_headless() }
