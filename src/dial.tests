fn dial(from: Value, to: Value, step: Step) -> Dial {
  Dial.between(from, to, step) else panic("the range holds a step")
}

test "a range shrinks to the multiples of its step" {
  expect dial(0.7, 10.2, 0.5) == Dial { step: 0.5, lowest: 1, highest: 10 }
  expect Dial.between(1.1, 1.4, 0.5) is none
}

test "only multiples of the step inside the range are allowed" {
  tenths = dial(0.1, 99.9, 0.1)
  expect tenths.allows(each(Number(1), 0.1, 0.3, 99.9))
  expect not tenths.allows(each(Number(0), 0.25, 100, -0.1))
}

test "the positions list every allowed value in order" (from: u8, to: u8, size: u8) {
  step = Number.units(Int(size) + 1)
  expected = List
    .filled_by(256, units => Number.units(units))
    .filter(value => from <= value.units <= to and value.units % step.units == 0)
  found = match Dial.between(Number.units(from), Number.units(to), step) {
    some(made) =>
      List.filled_by(made.last_position() + 1, at => Number.units(made.value_at(at).units))
    none => List<Number>()
  }

  expect found == expected
}

test "a value is shown with the step's decimal places" {
  expect dial(0, 10, 0.05).show(2, :comma) == "2,00"
  expect dial(0, 100, 5).show(20, :comma) == "20"
}
