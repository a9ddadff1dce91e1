// Figures as the worksheet shows them. None is rounded for display.
import ./money { Money, Percent }
import ./rules { Places }
import ./valuation { Fraction }

// Shows at least `places` places, and more if the amount has them.
pub fn amount(value: Money, places: Places) -> Text { trimmed(value.text(), places) }

// A foreign currency's places aren't known, so a whole amount gets none.
pub fn foreign(value: Money) -> Text {
  amount(value, if value % 1 == 0 { 0 } else { 2 })
}

pub fn percent(value: Percent) -> Text { trimmed(value.text(), 0) + "%" }

pub fn kilograms<D: Decimal>(value: D) -> Text { trimmed(value.text(), 0) + " kg" }

// A value with more than six places ends in "...", so it never looks equal to a limit that it's
// above.
pub fn fraction(value: Fraction, places: Places) -> Text {
  division = value.numerator.div_rem_floor(value.denominator) else panic("a rate is above 0")
  digits = division.quotient.decimal().pad_start(7, '0')
  point = digits.size - 6
  text = "{digits[..point]}.{digits[point..]}"
  if division.remainder.is_zero() { trimmed(text, places) } else { text + "..." }
}

// `text` has six places.
fn trimmed(text: Str, places: Places) -> Text {
  shortest = text.size - 6 + places
  var end = text.size
  while end > shortest and text[end - 1] == '0' { end -= 1 }
  text[..end].trim_suffix(".")
}
