import ./frequency_response { Process }

fn trace_of(controller: Transfer, gain: F64, lags: [F64], dead_time: F64) -> Trace? {
  process = Process { gain, lags: copy lags, dead_time }
  follow(Loop { controller, process }, 1.0, 1e-3)
}

fn pi(p: F64, i: F64) -> Transfer { Transfer { p, i, d: 0.0, filter: 0.0 } }

// Compares each piece, at seconds from when the measurement first responds.
fn expect_response(followed: Trace?, until: F64, expected: fn(F64) -> F64) {
  trace = followed else panic("it dies away")
  for piece in trace.pieces {
    for part in [0.01, 0.4, 0.99] {
      time = (piece.start + part * piece.width) * trace.tick
      if time < until { expect piece.curve.at(part).is_near(expected(time), 2e-6) }
    }
  }
}

test "with one lag, the response is a damped sine, at any pace and with either sign" {
  // It's the transform of 1 / (s^2 + 2 s + 26). A tiny lag or dead time changes nothing.
  (pace, tiny) = (each(0.001, 1.0, 3600.0), each((0.0, 0.0), (1e-9, 0.0), (0.0, 1e-9)))
  trace = trace_of(pi(1.0, 26.0 / pace), each(1.0, -1.0), [tiny.0 * pace, pace], tiny.1 * pace)
  expect_response(trace, 1e9, time => (-time / pace).exp() * (5.0 * time / pace).sin() / 5.0)
}

test "a pure dead time jumps each time around" {
  expect_response(trace_of(pi(0.5, 0.2), 1.0, [], 1.0), 3.0, time => {
    t = time.floor_mod(1.0)
    if time < 1.0 { 1.0 } else if time < 2.0 { 0.5 - 0.2 * t } else { 0.55 + 0.02 * t * t }
  })
}

test "a derivative's spike is followed, however short its filter" {
  filter = each(0.1, 1e-4, 1e-10)
  controller = Transfer { p: 0.2 + 0.1 * filter, i: 0.1, d: 0.7 * filter, filter }
  trace = trace_of(controller, 1.0, [], 1.0) else panic("it dies away")
  spike = trace.pieces.first_where(piece => piece.start == 1.0) else panic("a piece starts there")
  expect spike.curve.at(0.0).is_near(0.3, 1e-6)
}

test "a sluggish response takes few steps, and is followed to its end" {
  i = each(1e-9, 1e-15, 1e-24)
  trace = trace_of(pi(1.0, i), 1.0, [10.0, 3.0], 1.0) else panic("it dies away")
  last = trace.pieces.last() else panic("it has pieces")
  expect trace.pieces.size < 200
  expect last.curve.end().is_near(0.5 * (-(last.start + last.width) * i / 2.0).exp(), 1e-7)
  expect last.curve.end() < 1e-5
}

test "a loop that rings on and on can't be followed" {
  expect trace_of(pi(0.999, 0.01), 1.0, [], 1.0) is not none
  expect trace_of(pi(0.999999, 0.01), 1.0, [], 1.0) is none
}
