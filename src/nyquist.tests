import ./controller { Transfer }
import ./frequency_response { Process }
import ./testing/model { Drawn, routh_count, sampled_count, spread }

fn with_poles(poles: Int) -> Stability {
  if poles == 0 { :stable } else { :unstable(poles) }
}

fn stability_of(controller: Transfer, process: Process) -> Stability {
  stability(Loop { controller, process })
}

// Its zero cancels the lag, which leaves the loop i exp(-s) / s. That gains a pair of unstable
// poles as i passes pi/2, and another after each further 2 pi.
fn delayed_integrator(i: F64) -> Stability {
  stability_of(
    Transfer { p: 10.0 * i, i, d: 0.0, filter: 0.0 },
    Process { gain: 1.0, lags: [10.0], dead_time: 1.0 },
  )
}

test delayed_integrator {
  1e-9   => :stable
  1.5707 => :stable
  1.5709 => :unstable(2)
  7.85   => :unstable(2)
  7.86   => :unstable(4)
  1000.0 => :unstable(318)
}

test "a curve through -1 is inconclusive" { expect delayed_integrator(pi / 2.0) == :inconclusive }

test "a gain that never falls below 1 is inconclusive" {
  process = Process { gain: 1.0, lags: [], dead_time: 1.0 }
  pi_with = Transfer { p: 0.9, i: 0.1, d: 0.0, filter: 0.0 }
  expect stability_of(pi_with, process) == :stable
  expect stability_of(Transfer { ..pi_with, p: each(1.0, 1.1) }, process) == :inconclusive
}

test "a loop that's stable only at a high gain" {
  process = Process { gain: each(1.0, 100.0, 1e6), lags: [100.0, 100.0], dead_time: 0.0 }
  controller = Transfer { p: 2.0, i: 1.0, d: 1.0, filter: 0.001 }
  expected = if process.gain == 1e6 { 0 } else { 2 }
  expect routh_count(controller, process) == expected
  expect stability_of(controller, process) == with_poles(expected)
}

test "with no dead time, the count is Routh's" (drawn: Drawn) {
  process = Process { ..drawn.process(), dead_time: 0.0 }
  if process.lags.is_empty() { return }  // A file can't have neither a lag nor a dead time.
  expected = routh_count(drawn.controller(), process)
  expect stability_of(drawn.controller(), process) == with_poles(expected)
}

test "the count is that of dense samples" (drawn: Drawn) {
  count = sampled_count(drawn.controller(), drawn.process())
  expect stability_of(drawn.controller(), drawn.process())
    == (count.map(poles => with_poles(poles)) else :inconclusive)
}

test "a turn that passes within 0.001 of -1 is counted" {
  bytes: [u8; 8] = [142, 0, 0, 0, 203, 194, 0, 0]
  drawn = Drawn { bytes, lag_count: 0, has_derivative: true, has_dead_time: true }
  expect stability_of(drawn.controller(), drawn.process()) == :unstable(34)
  expect sampled_count(drawn.controller(), drawn.process()) == 34
}

test "a sweep passes a zone only if the curve stays out of it" {
  // The loop exp(-s) / 2s has a gain margin of pi, a phase margin of 1.0708 and comes within
  // 0.6287.
  process = Process { gain: each(1.0, -1.0), lags: [10.0], dead_time: 1.0 }
  circuit = Loop { controller: Transfer { p: 5.0, i: 0.5, d: 0.0, filter: 0.0 }, process }
  expect sweep(circuit, Zone { gain_factor: 3.141, angle: 1.07, radius: 0.628 }) == 0
  expect sweep(circuit, Zone { gain_factor: 3.142 }) is none
  expect sweep(circuit, Zone { angle: 1.071 }) is none
  expect sweep(circuit, Zone { radius: 0.629 }) is none
}

test "a pure dead time's gain that ends within rounding of 1 is inconclusive" {
  bytes: [u8; 8] = [85, 0, 0, 0, 229, 255, 75, 0]
  drawn = Drawn {
    bytes,
    lag_count: 0,
    has_derivative: false,
    has_dead_time: true,
    shape: :pure_dead_time,
  }

  expect stability_of(drawn.controller(), drawn.process()) == :inconclusive
  expect sampled_count(drawn.controller(), drawn.process()) is none
}

test "a pure dead time is stable if the filter takes its gain below 1 in time" {
  process = Process { gain: 0.55, lags: [], dead_time: 7.0 }
  expect stability_of(Transfer { p: 3.4, i: 0.046, d: 6.6, filter: 16.0 }, process) == :stable
}

test "the count is that of dense samples, with a filter longer than the derivative" (
  drawn: Drawn,
  stretch: u8,
) {
  usual = drawn.controller()
  controller = Transfer { ..usual, filter: usual.filter * spread(stretch, 10.0, 1000.0) }
  count = sampled_count(controller, drawn.process())
  expect stability_of(controller, drawn.process())
    == (count.map(poles => with_poles(poles)) else :inconclusive)
}

test "a count that runs out of bands is inconclusive" {
  // The gain stays a hair above 1 while the dead time turns the curve around -1 again and again.
  controller = Transfer { p: 1.0, i: 1e-9, d: 1.0, filter: 1e-6 }
  process = Process { gain: 1.00001, lags: [1.0], dead_time: 1e5 }
  expect stability_of(controller, process) == :inconclusive
}
