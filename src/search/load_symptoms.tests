import ../controller { Transfer }
import ../disturbance { Figure }
import ../frequency_response { Process }
import ../nyquist
import ../testing/model { Drawn, spread }

// There's a symptom with a limit just below the figure, and none with one a hair above it.
fn expect_symptom_at_limit(circuit: Loop, load: Load, figure: Figure) {
  value = disturbance.measure(circuit, load)?.of(figure) else return
  for factor in [0.999, 1.000001] {
    found = symptoms(circuit, load, [Allowed { figure, value: value * factor }])
    expect (symptom.worst_excess(found) > 0.0) == (value * factor < value)
  }
}

test "a response has a symptom just where it exceeds a limit" (
  drawn: Drawn,
  figure: Figure,
  tightness: u8,
) {
  process = drawn.process()
  circuit = Loop { controller: drawn.controller(), process }
  if nyquist.stability(circuit) is not :stable { return }
  load = Load { step: 2.0, tolerance: process.gain.abs() * spread(tightness, 0.001, 3.0) }
  expect_symptom_at_limit(circuit, load, figure)
}

test "so it has if it rings for thousands of pieces" {
  process = Process { gain: 1.0, lags: [1.0], dead_time: 0.0 }
  circuit = Loop { controller: Transfer { p: 1.0, i: 1e6, d: 0.0, filter: 0.0 }, process }
  expect_symptom_at_limit(circuit, Load { step: 1.0, tolerance: 1e-5 }, each(Figure.all))
}

test "figures that are exactly at their limits have no symptom" {
  (lag, tolerance, recovery) = each((0.0, 3.0, 0.2), (0.0, 3.3, 0.01), (0.001, 3.3, 0.01))
  process = Process { gain: 1.1, lags: [lag], dead_time: 0.1 }
  circuit = Loop { controller: Transfer { p: 0.5, i: 0.01, d: 0.0, filter: 0.0 }, process }
  limits = [
    Allowed { figure: :peak_deviation, value: 3.3 },
    Allowed { figure: :recovery_time, value: recovery },
  ]

  expect symptom.worst_excess(symptoms(circuit, Load { step: 3.0, tolerance }, limits)) <= 0.0
}
