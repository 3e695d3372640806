import ./testing/model { Drawn, open_loop, spread }

test "a sample is the textbook response" (drawn: Drawn, at: u8) {
  process = drawn.process()
  omega = spread(at, 0.001, 100.0) / F64(drawn.pace.factor)
  sample = Loop { controller: drawn.controller(), process }.sample(omega)
  expected = open_loop(drawn.controller(), process, omega)
  tolerance = 1e-9 * expected.length()
  expect (sample.gain() * sample.phase().cos()).is_near(expected.re, tolerance)
  expect (sample.gain() * sample.phase().sin()).is_near(expected.im, tolerance)
}

test "the bounds hold below, inside and above a band" (drawn: Drawn, from: u8, width: u8) {
  process = drawn.process()
  circuit = Loop { controller: drawn.controller(), process }
  low = circuit.sample(spread(from, 0.001, 100.0) / F64(drawn.pace.factor))
  high = circuit.sample(low.omega * spread(width, 1.001, 1000.0))
  bounds = circuit.bounds_between(low, high)
  for part in 0..=51 {
    at = u8(part * 5)
    inside = circuit.sample(spread(at, low.omega, high.omega))
    expect bounds.min_gain <= inside.gain() <= bounds.max_gain
    expect bounds.min_phase <= inside.phase() <= bounds.max_phase

    factor = spread(at, 1.0, 10_000.0)
    expect circuit.sample(low.omega / factor).gain() >= circuit.min_gain_below(low)
    expect circuit.sample(low.omega * factor).gain() <= circuit.max_gain_above(low.omega)
  }
}

test "with no lag, the gain above a frequency includes the derivative's" {
  process = Process { gain: 0.5, lags: [], dead_time: 1.0 }
  circuit = Loop { controller: Transfer { p: 0.1, i: 0.01, d: 1.0, filter: 0.25 }, process }
  expect circuit.max_gain_above(each(1.0, 1e6)).is_near(2.0, 1e-9)
}

test "every lag adds its phase and takes its share of the gain" {
  // At its corner, a lag turns the phase by 45 degrees and halves the square of the gain.
  count = each(0, 1, 4, 7, 50)
  process = Process { gain: 1.0, lags: List.filled(count, 2.0), dead_time: 0.0 }
  sample =
    Loop { controller: Transfer { p: 1.0, i: 0.0, d: 0.0, filter: 0.0 }, process }.sample(0.5)
  expect sample.phase().to_degrees().is_near(-45.0 * F64(count), 1e-9)
  expect (sample.gain().powi(2) * 2.0.powi(count)).is_near(1.0, 1e-9)
}
