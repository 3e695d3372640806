import ../controller { Transfer }
import ../frequency_response { Process }
import ../margins { Margin, Required }
import ../testing/model { Drawn, spread }

fn excess_of(circuit: Loop, margin: Margin, value: F64) -> F64 {
  symptom.worst_excess(symptoms(circuit, margins.zone_of([Required { margin, value }])))
}

// The symptoms change sign within the last digit of the margin that the sweeps measure.
fn expect_agreement(circuit: Loop, margin: Margin) {
  kept = margins.measure(circuit, margin) else {
    expect excess_of(circuit, margin, margin.worst) > 0.0
    return
  }

  expect excess_of(circuit, margin, kept) <= 0.0
  digit = 1.1 * 10.0.powi(-margin.places).copysign(margin.best - margin.worst)
  if (margin.best - kept).abs() > digit.abs() {
    // A sweep needs the curve a little outside the disk.
    expect excess_of(circuit, margin, kept + digit)
      > if margin is :sensitivity { -1e-4 } else { 0.0 }
  }
}

test "a loop has a symptom just where it loses a margin" (drawn: Drawn, margin: Margin) {
  process = drawn.process()
  expect_agreement(Loop { controller: drawn.controller(), process }, margin)
}

test "a gain that rises again many turns later is seen" (byte: u8, has_lag: Bool) {
  lag = if has_lag { spread(byte, 0.01, 0.3) } else { 0.0 }
  process = Process { gain: 1.0, lags: [lag], dead_time: 500.0 }
  circuit = Loop { controller: Transfer { p: 0.1, i: 1e-4, d: 0.16, filter: 0.2 }, process }
  expect_agreement(circuit, each(:gain, :sensitivity))
}

test "a symptom changes steadily as the curve dips across the unit circle" {
  // With these gains, the dip goes from just inside the circle to just outside it.
  controller = Transfer { p: 1.0, i: 1.0, d: 1.0, filter: 1e-4 }
  gain = each(0.99, 0.9999, 1.0001, 1.01)
  process = Process { gain, lags: [1e-4], dead_time: 0.0 }
  found = symptoms(Loop { controller, process }, Zone { angle: pi })
  graze = found.first_where(each => each.kind is :circle_graze) else panic("it isn't seen")
  expect graze.excess.is_near(1.0 - gain, 1e-6)
  expect found.count(each => each.kind is :circle_crossing) == if gain < 1.0 { 3 } else { 1 }
}
