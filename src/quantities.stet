// Reads the numbers and times in a field's value.
import ./number { Number }
import ./sections { Field }

table TimeUnit | seconds: F64 {
  ms           | 0.001
  s            | 1.0
  min          | 60.0
  h            | 3600.0
}

pub fn exact(field: Field, word: Str) -> Number {
  number.parse(word) catch problem { fail field.mistake("\"{word}\" {problem.message}") }
}

// A value that's a single number, which has to be above `bound`.
pub fn above(field: Field, bound: Number) -> F64 {
  claim if succeeds and bound >= 0 { 1e-7 <= result <= 1e10 }

  value = exact(field, field.value)
  if value <= bound {
    fail field.mistake("has to be above {number.show(bound, :point)}")
  }

  F64(value)
}

pub fn unit_seconds(field: Field, unit: Str) -> F64 {
  known = TimeUnit.from_name(unit) else fail field.mistake("expected the unit ms, s, min or h")
  known.seconds
}

// Reads a time such as "1,5 min", as seconds.
pub fn seconds(field: Field, text: Str) -> F64 {
  claim if succeeds { result == 0.0 or 1e-10 <= result <= 1e13 }

  [amount, unit] =
    text.words().list() else fail field.mistake("expected a time with its unit, such as 30 s")
  value = exact(field, amount)
  if value < 0 { fail field.mistake("a time can't be negative") }
  F64(value) * unit_seconds(field, unit)
}
