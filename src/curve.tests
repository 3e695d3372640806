fn drawn(bytes: [u8; term_count]) -> Curve {
  var curve = Curve {}
  for k, byte in bytes { curve.terms[k] = (F64(byte) - 128.0) / 128.0 }
  curve
}

fn is_close(a: Curve, b: Curve) -> Bool { a.plus(b, -1.0).bound() < 1e-9 }

const one = Curve.single(0, 1.0)

test "integrals of 1 are the powers of the time" {
  time = each(0.0, 0.3, 1.0)
  var power = one
  for degree in 1..term_count {
    power = power.integral().times(F64(degree))
    expect power.at(time).is_near(time.powi(degree), 1e-12)
  }
}

test "a constant decays exponentially, and is gone at once if the rate is huge" {
  time = each(0.0, 0.3, 1.0)
  expect one.decayed(2.0).at(time).is_near((-2.0 * time).exp(), 1e-8)
  expect one.decayed(1e15).end().abs() < 1e-12
  expect one.decayed(2.0).roughness() < 1e-6 and one.decayed(20.0).roughness() > 1e-3
}

test "a decayed curve solves its equation" (bytes: [u8; term_count]) {
  rate = each(0.0, 1e-9, 1.0, 1e3)
  x = drawn(bytes).decayed(rate)
  expect is_close(x.plus(x.integral(), rate), drawn(bytes))
}

test "a curve's parts have its values, and add up to it again" (bytes: [u8; term_count], at: u8) {
  (curve, cut) = (drawn(bytes), F64(at) / 255.0)
  (first, second) = (curve.part(0.0, cut), curve.part(cut, 1.0))
  expect first.at(0.3).is_near(curve.at(0.3 * cut), 1e-9)
  expect second.end().is_near(curve.at(1.0), 1e-9)
  expect is_close(first.placed(0.0, cut).plus(second.placed(cut, 1.0)), curve)
}

test "a smooth curve is highest at one of its turns" (bytes: [u8; term_count]) {
  var curve = drawn(bytes)
  for k in 0..term_count { curve.terms[k] *= 0.3.powi(k) }
  highest = curve.turns().map(time => curve.at(time)).max() else panic("it has two ends")
  expect highest <= curve.bound() + 1e-12
  for sample in 0..=1000 { expect curve.at(F64(sample) / 1000.0) <= highest + 1e-5 }
}
