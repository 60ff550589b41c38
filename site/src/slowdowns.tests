import test_tabs { css }
import ./helpers { open_with }
import ./rules/helpers as rules { rows_of }

with test_tabs

test "a game that drops to 17 fps for twelve seconds is said to slow down" {
  tab = open_with(rows_of(2400, "5,20", [(961, 1164, "5,60")]), rate: each(50, 100))
  expect tab.texts(css("#verdict, #listed"))
    == ["Averages 42.7 fps, but slows down once", "0 stutters"]
  expect not tab.is_visible("Nothing to fix")
}
