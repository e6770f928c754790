// A member's longest walk, as it's written in a file of replies.
import ./reach { Metres }

const numerals = ascii_set("0123456789,.")

// A number of km or miles.
type Amount = Decimal(3)

pub type Fault = not_a_walk

spec fn number_in(text: Str) -> Str { text[..text.skip(0, numerals)] }

spec fn unit_in(text: Str) -> [u8] { text[text.skip(0, numerals)..].trim().lower_ascii() }

// The exact length that the text gives. A thousandth of a mile is a whole number of micrometres.
spec fn micrometres_in(text: Str) -> Int? {
  (number, unit) = (number_in(text), unit_in(text))
  if unit == "km" { return (try Amount.read(number)).units * 1_000_000 }
  if unit == "mile" or unit == "miles" { return (try Amount.read(number)).units * 1_609_344 }
  if unit != "" and unit != "m" and unit != "metre" and unit != "metres" { return none }
  (try number.bytes.filter(c => c != ',').parse_digits(10)) * 1_000_000
}

pub fn read(text: Str) -> Metres fails Fault {
  // A walk is never longer than what was written, nor a whole metre shorter.
  claim if succeeds {
    micrometres_in(text) is some(written)
      and result * 1_000_000 <= written < (result + 1) * 1_000_000
  }

  // Nobody is held to a few metres who may have meant miles.
  claim if succeeds and 1 <= result <= 19 { unit_in(text) != "" and unit_in(text) != "m" }

  number = (text.strip_suffix("m") else text).trim().to_int() else fail Fault.not_a_walk
  Metres.of(number) else fail Fault.not_a_walk
}

pub fn write(metres: Metres) -> Text { "{metres}" }

// No walk that the page holds is refused or changed when it's read from a download.
pub proof fn reads_back(metres: Metres) { claim read(write(metres)) returns it and it == metres }
