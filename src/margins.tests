import ./controller { Transfer }
import ./frequency_response { Process }
import ./testing/model { Drawn, sampled_count, sampled_margins }

fn margins_of(controller: Transfer, process: Process) -> List<F64?> {
  Margin.all.map(margin => measure(Loop { controller, process }, margin))
}

const delayed = Process { gain: 1.0, lags: [10.0], dead_time: 1.0 }

test "the well-known margins of exp(-s) / 2s, rounded to the safe side" {
  // They are 3.1416, 61.35 degrees and 1.5905.
  expect margins_of(Transfer { p: 5.0, i: 0.5, d: 0.0, filter: 0.0 }, delayed) == [3.14, 61.3, 1.6]
}

test "an unstable loop has no margins, however far it is from -1" {
  expect margins_of(Transfer { p: 50.0, i: 5.0, d: 0.0, filter: 0.0 }, delayed)
    == [none, none, none]
}

test "a gain margin beyond the scale is given as its end" {
  process = Process { ..delayed, dead_time: 0.0 }
  expect margins_of(Transfer { p: 5.0, i: 0.5, d: 0.0, filter: 0.0 }, process)[0] == 100.0
}

test "the gain margin also covers a gain that falls" {
  // By Routh's table, this loop is unstable below a gain of 4,803.
  process = Process { gain: 10_000.0, lags: [100.0, 100.0], dead_time: 0.0 }
  expect margins_of(Transfer { p: 2.0, i: 1.0, d: 1.0, filter: 1e-6 }, process)[0] == 2.08
}

test "the margins are those of dense samples" (drawn: Drawn) {
  (controller, process) = (drawn.controller(), drawn.process())
  found = margins_of(controller, process)
  if sampled_count(controller, process) != 0 {
    expect found == [none, none, none]
    return
  }

  // Each is within a last digit on the safe side, give or take the samples' own error.
  expected = sampled_margins(controller, process)
  expect found[0] is some(gain) and -0.001 < min(expected.gain_margin, 100.0) - gain < 0.011
  expect found[1] is some(phase) and -0.001 < expected.phase_margin - phase < 0.101
  if expected.sensitivity < 10.0 {
    expect found[2] is some(peak) and 0.0 <= peak - expected.sensitivity < 0.012
  } else {
    expect (found[2] else F64.infinity()) >= expected.sensitivity
  }
}
