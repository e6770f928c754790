// A member's longest walk, as it's written in a file of replies.
import ./reach { Metres }

// With no unit, or with just "m", a walk from 1 to this could be in metres or in miles.
pub const max_unclear_walk = 19

const numerals = ascii_set("0123456789,.")

// A number of km or miles.
type Amount = Decimal(3)

pub type Fault = not_a_walk | metres_or_miles

spec fn number_in(text: Str) -> Str { text[..text.skip(0, numerals)] }

spec fn unit_in(text: Str) -> [u8] { text[text.skip(0, numerals)..].trim().lower_ascii() }

// The claims have their own type for this, so that a slip in `Amount` doesn't change them too.
type Thousandths = Decimal(3)

// The exact length that the text gives. A thousandth of a mile is a whole number of micrometres.
spec fn micrometres_in(text: Str) -> Int? {
  (number, unit) = (number_in(text), unit_in(text))
  if unit == "km" { return (try Thousandths.read(number)).units * 1_000_000 }
  if unit == "mile" or unit == "miles" { return (try Thousandths.read(number)).units * 1_609_344 }
  if unit != "" and unit != "m" and unit != "metre" and unit != "metres" { return none }
  (try number.bytes.filter(c => c != ',').parse_digits(10)) * 1_000_000
}

pub fn read(text: Str) -> Metres fails Fault {
  // A walk is never longer than what was written, nor a whole metre shorter.
  claim if succeeds {
    micrometres_in(text) is some(written)
      and result * 1_000_000 <= written < (result + 1) * 1_000_000
  }

  // Nobody is held to a few metres who may have meant miles.
  claim if succeeds and 1 <= result <= 19 { unit_in(text) != "" and unit_in(text) != "m" }

  end = text.skip(0, numerals)
  (number, unit) = (text[..end], text[end..].trim().lower_ascii())
  found = match unit {
    "" | "m" | "metre" | "metres" => whole_metres(number)
    "km" => rounded_down(number, millimetres_each: 1_000_000)
    "mile" | "miles" => rounded_down(number, millimetres_each: 1_609_344)
    else => none
  }

  metres = found else fail Fault.not_a_walk
  if needs_a_unit(metres) and unit is "" | "m" { fail Fault.metres_or_miles }
  metres
}

// Most walks are written as plain numbers, which a spreadsheet can sort.
pub fn write(metres: Metres) -> Text {
  if needs_a_unit(metres) { metres.with_noun("metre", "metres") } else { "{metres}" }
}

// No walk that the page holds is refused or changed when it's read from a download.
pub proof fn reads_back(metres: Metres) {
  claim read(write(metres)) returns it and it == metres

  (digits, text) = ("{metres}", write(metres))
  number_reads_back(metres, 0)
  prove every c in digits.bytes { '0' <= c <= '9' }
  prove text.skip(0, numerals) == digits.size
  prove number_in(text) == digits
  prove unit_in(text)
    == if metres == 1 { "metre" } else if needs_a_unit(metres) { "metres" } else { "" }
  prove digits.bytes.filter(c => c != ',') == digits.bytes
  prove digits.parts(',').size == 1
}

fn needs_a_unit(metres: Metres) -> Bool { 1 <= metres <= max_unclear_walk }

fn whole_metres(number: Str) -> Metres? {
  groups = number.split(',').list()
  is_in_threes = 1 <= groups[0].size <= 3 and groups[1..].all(group => group.size == 3)
  if groups.size > 1 and not is_in_threes { return none }
  number.bytes.filter(c => c != ',').parse_digits(10)
}

// Rounding down means that nobody is sent further than they said.
fn rounded_down(number: Str, millimetres_each: Int) -> Metres? {
  // `Amount.read` would allow a fourth digit if it were a zero.
  if number.cut('.').1 is some(fraction) and fraction.size > 3 { return none }
  thousandths = (try Amount.read(number)).units
  Metres.of(try Int.of(i128(thousandths) * millimetres_each / 1_000_000))
}
