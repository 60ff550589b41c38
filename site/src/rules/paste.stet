// What a paste does to the draft.

// A browser takes many seconds to lay out an hour's rows in a text field, so longer text stays out.
pub const longest_editable = 100_000

// Where the caret is: in the draft's own field, in another of the dialog's, in one of the page's,
// or nowhere.
pub type Caret = in_draft | in_dialog | in_page | nowhere

// The draft is new when its text changes. It's earlier text once it has been opened, or the dialog
// has come back to it after it was cancelled.
pub type Age = new | cancelled | opened

// `is_inserted` puts the paste in place of the field's selection, as the browser would.
// `replaces_as_typed` also gives it the line ends that the browser would.
pub type Effect = is_left_to_browser | is_inserted | replaces | replaces_as_typed

pub fn effect_of(text: Str, caret: Caret, age: Age, is_over_selection: Bool) -> Effect {
  if caret != :in_draft and text.is_blank() { return :is_left_to_browser }

  // Several lines that are pasted on earlier text are another capture, and not more of that one.
  is_another_capture = age != :new and not is_over_selection and has_several_lines(text)
  effect_in(caret, age, is_another_capture, text.size > longest_editable)
}

// The result of a long paste can't be seen, so it's never joined to timings that were opened. One
// that's too long for the draft's field isn't meant for any other field either.
table effect_in(caret: Caret, age: Age, is_another_capture: Bool, is_long: Bool) -> Effect {
  :in_draft  | _       | true | false => :replaces_as_typed
  :in_draft  | _       | true | true  => :replaces
  :in_draft  | :opened | _    | true  => :replaces
  :in_draft  | _       | _    | true  => :is_inserted
  :in_dialog | _       | true | _     => :replaces
  :nowhere   | _       | _    | _     => :replaces
  _          | _       | _    | true  => :replaces
  _          | _       | _    | false => :is_left_to_browser
}

// Blank lines don't count.
fn has_several_lines(text: Str) -> Bool {
  var written = 0
  for line in text.split('\n') {
    for part in line.split('\r') {
      if not part.is_blank() { written += 1 }
      if written == 2 { return true }
    }
  }

  false
}

// A text field ends each line with a line feed, however it was pasted.
pub fn as_typed(text: Str) -> Text { text.replace("\r\n", "\n").replace("\r", "\n") }
