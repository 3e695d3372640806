import math
import random
import ./controller { Transfer }
import ./frequency_response { Process }
import ./nyquist
import ./testing/model { spread }
import ./testing/samples { machine_from, settings_from }
import ./testing/sheets { Convention, Sheet }
import ./testing/stepped

fn figures_of(p: F64, i: F64, process: Process, load: Load) -> Figures {
  circuit = Loop { controller: Transfer { p, i, d: 0.0, filter: 0.0 }, process }
  expect nyquist.stability(circuit) is :stable
  measure(circuit, load) else panic("it dies away")
}

fn is_close(found: F64, exact: F64) -> Bool { found.is_near(exact, 1e-5 * exact) }

const one_lag = Process { gain: 1.0, lags: [1.0], dead_time: 0.0 }

test "the figures of a damped sine, however long it rings" {
  // The response is 3 exp(-t) sin(w t) / w, and the tolerance is set to its size at `late`.
  omega = each(2.0, 10.0, 1000.0)
  (top, late) = (omega.atan() / omega, ((4.0 * omega).floor() + 0.8) * math.pi / omega)
  tolerance = 3.0 * (-late).exp() * (0.8 * math.pi).sin() / omega
  figures = figures_of(1.0, 1.0 + omega * omega, one_lag, Load { step: 3.0, tolerance })
  expect is_close(figures.peak_deviation, 3.0 * (-top).exp() * (omega * top).sin() / omega)
  expect is_close(figures.swing_back, 100.0 * (-math.pi / omega).exp())

  // While it rings quickly, it leaves the tolerance again until its envelope is inside.
  envelope_time = (3.0 / omega / tolerance).ln()
  expect late * (1.0 - 1e-5) < figures.recovery_time < envelope_time
  expect figures.recovery_time > envelope_time - math.pi / omega
}

test "a swing back of less than 0.1 percent counts as 0" {
  (swing, expected) = each((0.099, 0.0), (0.101, 0.101))
  omega = math.pi / (100.0 / swing).ln()
  figures = figures_of(1.0, 1.0 + omega * omega, one_lag, Load { step: 1.0, tolerance: 1.0 })
  expect is_close(figures.swing_back, expected) and figures.recovery_time == 0.0
}

test "sluggish settings get their figures, for any tolerance" {
  // After a few seconds, the response is exp(-i t / 1.25) / 1.25.
  (i, tolerance) = (each(1e-8, 1e-20), each(0.5, 1e-15))
  process = Process { gain: 1.0, lags: [1.0, 0.001], dead_time: 0.1 }
  figures = figures_of(0.25, i, process, Load { step: 1.0, tolerance })
  expect is_close(figures.peak_deviation, 0.8) and figures.swing_back == 0.0
  expect is_close(figures.recovery_time, 1.25 / i * (0.8 / tolerance).ln())
}

test "a swing back counts however late it comes" {
  // The derivative and its long filter act as a gain of 1000, which fades after a million seconds.
  transfer = Transfer { p: 11.0, i: 1e-5, d: 1.001e9, filter: 1e6 }
  figures = measure(
    Loop { controller: transfer, process: one_lag },
    Load { step: 1.0, tolerance: 1e-4 },
  ) else panic("it dies away")

  // By then the response is the transform of (1 + 1e6 s) / (1.002e9 s^2 + 12 s + 1e-5).
  decay = 6.0 / 1.002e9
  omega = (1e-5 / 1.002e9 - decay * decay).sqrt()
  expect is_close(figures.swing_back, 100.0 * (-math.pi * decay / omega).exp())
  expect figures.recovery_time > 5e8
}

test "a pure dead time's exact figures aren't pushed up by rounding" {
  process = Process { gain: 1.1, lags: [], dead_time: 0.1 }
  figures = figures_of(0.5, 0.01, process, Load { step: 3.0, tolerance: 3.0 })
  expect 3.299999 < figures.peak_deviation <= 3.3 and 0.199999 < figures.recovery_time <= 0.2
  expect figures_of(0.5, 0.01, process, Load { step: 3.0, tolerance: 3.3 }).recovery_time == 0.0
}

test "a response that levels off in a long dead time peaks at just the gain times the step" {
  lags: List<F64> = [each(1e-6, 0.01, 1.0, 3.0), each(0.0, 0.1, 2.0)]
  process = Process { gain: 2.0, lags, dead_time: 100.0 }
  figures = figures_of(0.1, 0.001, process, Load { step: 5.0, tolerance: 10.0 })
  expect 9.9999 < figures.peak_deviation <= 10.0 and figures.recovery_time == 0.0
}

test "the figures are the slow model's, in any convention" (
  convention: Convention,
  seed: u64,
  tightness: u8,
) {
  set_time_limit(120s)
  var rng = random.new(seed)
  sheet = Sheet.draw(edit rng, convention)
  values = sheet.draw_values(edit rng)
  machine = machine_from(sheet)
  settings = settings_from(sheet, values)
  circuit = machine.conditions[0].under(machine.controller.transfer(settings))
  if nyquist.stability(circuit) is not :stable { return }

  record =
    stepped.record(sheet.pid(values), sheet.products[0].process(), 1e-5, 40.0, 200_000) else return
  tolerance = record.peak() * spread(tightness, 0.01, 1.5)
  figures = measure(circuit, Load { step: 2.0, tolerance: 2.0 * tolerance })
    else panic("it dies away in the model")
  expect (figures.peak_deviation / 2.0 / record.peak()).is_near(1.0, 5e-4)
  expect figures.swing_back.is_near(record.swing(), 0.05)
    or (figures.swing_back == 0.0 and record.swing() < 0.105)

  // The recovery time jumps where a swing just touches the tolerance.
  expect figures.recovery_time >= record.recovery(tolerance * 1.001) * (1.0 - 5e-4)
  expect figures.recovery_time <= record.recovery(tolerance * 0.999) * (1.0 + 5e-4)
}

test "a loop with a fair margin gets its figures, however far apart its times and gains are" (
  bytes: [u8; 10],
  lag_count: u8,
  has_derivative: Bool,
  has_dead_time: Bool,
) {
  lags = List.filled_by(Int(lag_count) % 4, at => spread(bytes[at], 1e-6, 1e9))
  dead_time = if has_dead_time or lags.is_empty() { spread(bytes[3], 1e-6, 1e6) } else { 0.0 }
  process = Process { gain: spread(bytes[4], 1e-6, 1e6), lags, dead_time }
  (p, rate) = (spread(bytes[5], 1e-6, 1e6), spread(bytes[6], 1e-12, 1e6))
  time = if has_derivative { spread(bytes[7], 1e-6, 1e9) } else { 0.0 }
  filter = time / spread(bytes[8], 0.01, 1000.0)
  transfer = Transfer { p: p * (1.0 + rate * filter), i: p * rate, d: p * (time + filter), filter }
  circuit = Loop { controller: transfer, process }
  if nyquist.sweep(circuit, nyquist.Zone { radius: 0.05 }) != 0 { return }

  // The integral action ends by making up for the load, so the response's area is 1 / i.
  tolerance = spread(bytes[9], 1e-15, 1e15)
  trace = follow(circuit, Load { step: 1.0, tolerance }) else panic("it dies away")
  area = trace.pieces.sum(piece => piece.curve.mean() * piece.width * trace.tick)
  expect (area * transfer.i).is_near(1.0, 1e-4)
}
