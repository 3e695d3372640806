// Picks the values of a dial that a search tries. They're spaced by ratio, since that's how a
// setting acts, but are always on the dial's steps.
import ./dial { Dial, Value }

// The dial's next value that's about `ratio` times this one, and at least a step away.
fn next(dial: Dial, value: Value, ratio: F64) -> Value? {
  from = dial.position_of(value)
  wanted = (F64(value) * ratio - F64(dial.lowest)) / F64(dial.step)
  nearest = wanted.round().to_int_clamped(0, dial.last_position())
  position = if ratio > 1.0 { max(nearest, from + 1) } else { min(nearest, from - 1) }
  if 0 <= position <= dial.last_position() { dial.value_at(position) } else { none }
}

// About `count` values from end to end, or all of them if there are no more than that.
pub fn across(dial: Dial, count: Size) -> List<Value> {
  if dial.last_position() < count {
    return List.filled_by(dial.last_position() + 1, at => dial.value_at(at))
  }

  ratio = (F64(dial.highest) / max(F64(dial.lowest), F64(dial.step))).pow(1.0 / F64(count))
  var values: List<Value> = [dial.lowest]
  while next(dial, values[values.size - 1], max(ratio, 1.0 + 1e-15)) is some(value) {
    values.push(value)
  }

  values
}

// The center, and then up to `count` values to each side of it.
pub fn around(dial: Dial, center: Value, ratio: F64, count: Size) -> List<Value> {
  var values: List<Value> = [center]
  for factor in [ratio, 1.0 / ratio] {
    var value = center
    for _ in 0..count {
      value = next(dial, value, factor) else break
      values.push(value)
    }
  }

  values
}
