// The limit on freezes, under which a stutter is hidden.
import ./rate { Rate, millisecond }
import ./stutters { Stutter, is_described }

// In milliseconds. Where there may be no limit, none hides nothing.
pub type Limit = Int where 1 <= it <= 1000

pub fn parse(text: Str) -> Limit? { Limit.of(try text.trim().bytes.parse_digits(10)) }

pub fn write(limit: Limit?) -> Text {
  if limit is some(ms) { "{ms}" } else { "" }
}

pub fn is_hidden(stutter: Stutter, limit: Limit?) -> Bool {
  limit is some(shortest) and stutter.freeze < shortest * millisecond
}

// Rounding never decides. At a rate of `centihertz`, that many ticks last 100,000 ms.
pub proof fn the_exact_freeze_decides(stutter: Stutter, rate: Rate, limit: Limit) {
  require is_described(stutter, rate)

  spec worst = stutter.hitches[stutter.worst]
  claim is_hidden(stutter, limit)
    == ((worst.to_tick - worst.from_tick) * 100_000 < limit * rate.centihertz)
}

// A long freeze is never hidden along with the short ones around it.
pub proof fn a_long_freeze_is_never_hidden(stutter: Stutter, rate: Rate, limit: Limit) {
  require is_described(stutter, rate) and is_hidden(stutter, limit)
  claim every hitch in stutter.hitches {
    if hitch.is_late() {
      (hitch.to_tick - hitch.from_tick) * 100_000 < limit * rate.centihertz
    }
  }
}

expect ["1", " 50 ", "1000"].map(parse) == [some(1), some(50), some(1000)]
expect parse(each("", "0", "1001", "-5", "33.3", "33,3", "1e2", "5 0", "abc")) is none
expect parse("9".repeat(30)) is none
