// Writes the report's numbers, with the file's decimal mark.
import ./number { Mark }

// Fifteen digits hold any number in a file. They hide the rounding that makes 1.1 min a hair over
// 66 s.
pub fn as_given(value: F64, mark: Mark) -> Text {
  (digits, exponent) = value.decimal_digits() else panic("a file's numbers are finite")
  extra = max("{digits}".size - 15, 0)
  kept = digits.mul_div(1, 10.pow(extra), :half_even) else panic("it only gets smaller")
  F64.from_decimal(kept, exponent + extra).without_exponent().replace(".", mark.symbol)
}

pub fn rounded(value: F64, places: Size, mark: Mark) -> Text {
  value.to_fixed(places).replace(".", mark.symbol)
}

// Rounds up to three significant digits.
pub fn three_digits(value: F64, mark: Mark) -> Text {
  if value == 0.0 { return "0" }
  var exponent = (value.log10().floor().to_int() else panic("a figure is finite")) - 2
  var digits =
    (value / F64.from_decimal(1, exponent)).ceil().to_int() else panic("it has three digits")
  if digits == 1000 { (digits, exponent) = (100, exponent + 1) }
  if exponent >= 0 { return "{digits}{"0".repeat(exponent)}" }
  rounded(F64.from_decimal(digits, exponent), -exponent, mark)
}

// What one of these numbers means to its reader.
pub fn as_read(digits: Str, mark: Mark) -> F64 {
  digits.replace(mark.symbol, ".").to_float() else panic("it was written from a number")
}

// Smaller numbers get more decimal places.
pub fn by_size(value: F64, mark: Mark) -> Text {
  rounded(value, if value < 0.01 { 6 } else if value < 1.0 { 4 } else { 2 }, mark)
}

// Takes a share of 1, and rounds it up to a tenth of a percent.
pub fn in_percent(share: F64, mark: Mark) -> Text {
  rounded((share * 1000.0).ceil() / 10.0, 1, mark)
}
