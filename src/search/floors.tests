import ./blocks { uneven }

test "a dip between samples is no deeper than their lowered values" (lowest_at: i8, kp_effect: i8) {
  course = uneven.samples().map(each => {
    ((F64(each.integral) / 200.0).log2() - F64(lowest_at) / 128.0).powi(2)
      + F64(each.proportional) * F64(kp_effect)
  })

  // Each Kp is a sample, so what that adds needs no lowering.
  depth = 2.0 + 2.0.ln().powi(2) * (F64(lowest_at) / 32.0).abs()
  floor = under(course, uneven, uneven.reaches())
  for at, value in floor { expect value.is_near(course[at] - depth, 1e-9) }
  expect floor[..3].any(value => value <= F64(kp_effect))
}

fn mean(row: [F64], weights: [F64]) -> F64 {
  List.filled_by(row.size, at => row[at] * weights[at]).sum()
}

test "two excesses that cover both samples may or may not leave a gap between them" {
  weights = likeliest_weights([[1.0, -3.0], [-3.0, 1.0]], 2) else panic("both are -1 in the middle")
  expect weights.all(weight => weight.is_near(0.5, 1e-9))
  expect likeliest_weights([[3.0, -1.0], [-1.0, 3.0]], 2) is none
}

test "a gap of just one point counts" {
  expect likeliest_weights([[1.0, -1.0], [-2.0, 2.0]], 2) is not none
}

test "a gap is real, and there's none only if no weights on a grid make one" (
  drawn: List<[i8; 3]>,
) {
  rows = drawn.map(row => row.map(value => F64(value)))
  if likeliest_weights(rows, 3) is some(weights) {
    expect weights.sum().is_near(1.0, 1e-9) and weights.all(weight => weight > -1e-9)
    expect rows.all(row => mean(row, weights) < 1e-6)
    return
  }

  for a in 0..=20 {
    for b in 0..=20 - a {
      expect rows.any(row => mean(row, [F64(a), F64(b), F64(20 - a - b)]) > 0.0)
    }
  }
}
