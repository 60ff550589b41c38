const two_lines = "5,7\n5,7"

fn long(text: Str) -> Text { text + " ".repeat(longest_editable + 1 - text.size) }

test "several lines replace earlier text from any of the dialog's fields" {
  (text, age) = ("5,7{each("\n", "\r\n", "\r", "\n \n")}5,7", each(Age.cancelled, :opened))
  expect effect_of(text, :in_draft, age, false) == :replaces_as_typed
  expect effect_of(text, :in_dialog, age, false) == :replaces
  expect effect_of(long(text), each(Caret.all), age, false) == :replaces
}

test "a short paste of one line, over a selection or after an edit is left to the field" {
  (text, age, is_over_selection) = each(
    ("\n5,7\r\n\u{a0}\n", Age.opened, false),
    (two_lines, Age.opened, true),
    (two_lines, Age.new, false),
  )
  caret = each(Caret.in_draft, :in_dialog, :in_page)
  expect effect_of(text, caret, age, is_over_selection) == :is_left_to_browser
}

test "the page's own fields keep whatever is short, and nothing that's long" {
  age = each(Age.all)
  expect effect_of(long(two_lines)[..longest_editable], :in_page, age, false) == :is_left_to_browser
  expect effect_of(long("5,7"), each(Caret.in_page, :in_dialog), age, true) == :replaces
}

test "a long paste is inserted where a short one would be, unless the draft was opened" {
  (text, is_over_selection) = each((long("5,7"), false), (long(two_lines), true), (long(""), false))
  expect Age.all.map(age => effect_of(text, :in_draft, age, is_over_selection))
    == [:is_inserted, :is_inserted, :replaces]
}

test "with no caret, anything that isn't blank replaces the draft" {
  age = each(Age.all)
  expect effect_of("5,7", :nowhere, age, false) == :replaces
  expect effect_of(each("", " \n", long("")), :nowhere, age, false) == :is_left_to_browser
}
