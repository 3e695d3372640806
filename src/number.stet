// Numbers as technicians write them, with a decimal comma or a decimal point. They're kept exact,
// so that a multiple of an entry step such as 0,1 prints as just that.

pub type Number = Decimal(6)

// A float holds the millionths of any number up to this one exactly.
pub const largest: Number = 1_000_000_000

pub table Mark | symbol: Str {
  point        | "."
  comma        | ","
}

pub table Problem | message: Str {
  not_a_number    | "isn't a number"
  ambiguous       | "could mean thousands: leave the point out, or add a 0 if it marks decimals"
  too_precise     | "has more than six decimal places"
  too_large       | "is beyond a billion"
}

fn is_digits(text: Str) -> Bool {
  not text.is_empty() and text.bytes.all(byte => byte.is_digit())
}

pub fn parse(word: Str) -> Number {
  claim if succeeds { -largest <= result <= largest }

  unsigned = word.trim_prefix("-")
  has_point = unsigned.has('.')
  (whole, fraction) = if has_point { unsigned.cut('.') } else { unsigned.cut(',') }
  if not is_digits(whole) { fail Problem.not_a_number }
  if fraction is some(digits) {
    if not is_digits(digits) { fail Problem.not_a_number }
    if digits.size > 6 { fail Problem.too_precise }

    // In Germany, 1.200 is twelve hundred.
    if has_point and digits.size == 3 and whole.size <= 3 and not whole.starts_with("0") {
      fail Problem.ambiguous
    }
  }

  value = Number.read(word.replace(",", ".")) else fail Problem.too_large
  if not (-largest <= value <= largest) { fail Problem.too_large }
  value
}

// The fewest decimal places that show the value exactly.
pub fn places(value: Number) -> Size {
  (_, fraction) = value.text().without_trailing_zeros().cut('.')
  fraction?.size else 0
}

// Shows the value exactly, padded with zeros to `min_places`.
pub fn show(value: Number, mark: Mark, min_places: Size = 0) -> Text {
  text = value.text().without_trailing_zeros()
  (whole, fraction) = text.cut('.')
  digits = (fraction else "").pad_end(min_places, '0')
  if digits.is_empty() { "{whole}" } else { "{whole}{mark.symbol}{digits}" }
}
