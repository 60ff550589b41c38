// The limit on freezes, under which a stutter is hidden.
import ./rate { millisecond }
import ./stutters { Stutter }

// In milliseconds. Where there may be no limit, none hides nothing.
pub type Limit = Int where 1 <= it <= 1000

pub fn parse(text: Str) -> Limit? { Limit.of(try text.trim().bytes.parse_digits(10)) }

pub fn write(limit: Limit?) -> Text {
  if limit is some(ms) { "{ms}" } else { "" }
}

pub fn is_hidden(stutter: Stutter, limit: Limit?) -> Bool {
  limit is some(shortest) and stutter.freeze < shortest * millisecond
}

expect ["1", " 50 ", "1000"].map(parse) == [some(1), some(50), some(1000)]
expect parse(each("", "0", "1001", "-5", "33.3", "33,3", "1e2", "5 0", "abc")) is none
expect parse("9".repeat(30)) is none
