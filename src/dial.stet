// The values that can be keyed in for one of a controller's settings.
import ./number { Number }

pub type Step = Number where 0 < it <= number.largest
pub type Value = Number where 0 <= it <= number.largest

// The whole multiples of `step` from `lowest` to `highest`.
pub type Dial { pub readonly step: Step, pub readonly lowest: Value, pub readonly highest: Value }
  where lowest <= highest and lowest.units % step.units == 0 and highest.units % step.units == 0

// Returns none if there's no multiple of the step in the range.
pub fn Dial.between(from: Value, to: Value, step: Step) -> Dial? {
  claim if result is some(dial) {
    dial.step == step and from <= dial.lowest and dial.highest <= to
  }

  // No value that can be keyed in is lost, so the search can reach each one.
  claim every value: Value {
    if from <= value <= to and value.units % step.units == 0 {
      result is some(dial) and dial.lowest <= value <= dial.highest
    }
  }

  lowest = step * from.units.ceil_div(step.units)
  highest = step * (to.units / step.units)
  if lowest > highest { return none }
  Dial { step, lowest, highest }
}

pub fn Dial.allows(self, value: Number) -> Bool {
  claim result == (@lowest <= value <= @highest and value.units % @step.units == 0)

  @lowest <= value <= @highest and value % @step == 0
}

// The dial's values are numbered from 0 for the lowest, up to this position.
pub fn Dial.last_position(self) -> Size { (@highest - @lowest).units / @step.units }

pub fn Dial.value_at(self, position: Size) -> Value {
  require position <= @last_position()

  @lowest + @step * position
}

// Shows as many decimal places as the step has, like the controller's display.
pub fn Dial.show(self, value: Number, mark: number.Mark) -> Text {
  number.show(value, mark, number.places(@step))
}
