// Finds the symptoms of a loop's response to a load step. They only guide the search: the figures
// that decide are in disturbance.stet.
import ../disturbance { Allowed, Load, fit_error, least_swing, shave }
import ../frequency_response { Loop }
import ../transient { Piece, Trace }
import ./symptom { Kind, Symptom }

// Only this many of a response's crests on each side are symptoms.
const max_crests = 8

// A response that rings on and on is looked at after this many pieces, and each time that they
// double, so that looking costs little beside following it. It has to be a power of 2.
const first_look = 256

// It's followed for at least this many times the allowed recovery time, to see the crests after
// that.
const recovery_overrun = 1.5

// The response at so many seconds after the step.
data Point { time: F64, value: F64 }

// The response only rises or only falls from each of these points to the next.
fn outline(trace: Trace) -> List<Point> {
  var points: List<Point> = [Point { time: 0.0, value: 0.0 }]
  for Piece { start, width, curve } in trace.pieces {
    // A fit's error makes no turn, and no jump from the piece before.
    error = fit_error * curve.bound()
    parts: List<F64> = if curve.spread() > error { curve.turns() } else { [0.0, 1.0] }
    for part in parts {
      value = curve.at(part)
      if part > 0.0 or (value - points[points.size - 1].value).abs() > error {
        points.push(Point { time: (trace.delay + start + part * width) * trace.tick, value })
      }
    }
  }

  points
}

fn point_at(trace: Trace, time: F64) -> Point {
  ticks = time / trace.tick - trace.delay
  piece = trace.pieces.first_where(each => each.start <= ticks < each.start + each.width)
    else return Point { time, value: 0.0 }
  Point { time, value: piece.curve.at((ticks - piece.start) / piece.width) }
}

// The highest crests after a time, on one side.
fn crests(points: [Point], side: F64, after: F64 = 0.0) -> List<Point> {
  var found = List<Point>()
  for at in 1..points.size - 1 {
    height = side * points[at].value
    if points[at].time > after
        and side * points[at - 1].value < height
        and height >= side * points[at + 1].value {
      found.push(points[at])
    }
  }

  copy found.sorted_by(crest => -side * crest.value).first_items(max_crests)
}

// As for the figures, a response that levels off at the gain isn't beyond a level that allows that.
fn leveled(level: F64, gain: F64) -> F64 {
  if level >= gain { max(level, gain * (1.0 + fit_error)) } else { level }
}

// A point fails if it's beyond the level, which is negative on the side opposite to the load's.
fn beyond(level: F64, kind: Kind, points: [Point]) -> List<Symptom> {
  points.map(point => Symptom { kind, place: point.time, excess: point.value / level - 1.0 })
}

fn symptoms_in(trace: Trace, gain: F64, load: Load, limits: [Allowed]) -> List<Symptom> {
  points = outline(trace)
  peak = points.map(point => point.value.abs()).max() else panic("it has a start")
  limits.flat_map(allowed => match allowed.figure {
    :peak_deviation =>
      beyond(leveled(allowed.value / load.step / shave, gain), :peak, crests(points, 1.0))
    :swing_back => {
      level = peak * max(allowed.value, least_swing) / 100.0 / shave
      beyond(-level, :swing_back, crests(points, -1.0))
    }

    // Each side counts apart, since settings that pass lie between too slow and swinging out.
    :recovery_time => {
      due = point_at(trace, allowed.value / shave)
      beyond(leveled(load.distance(), gain), :late_high, crests(points, 1.0, due.time) + [due])
        + beyond(-load.distance(), :late_low, crests(points, -1.0, due.time) + [due])
    }
  })
}

fn is_due_for_a_look(trace: Trace) -> Bool {
  count = trace.pieces.size
  count >= first_look and count & (count - 1) == 0
}

// The symptoms of a stable loop's limits. A long response is left unfinished if it's already seen
// to fail, and is well past any recovery time.
internal fn symptoms(circuit: Loop, load: Load, limits: [Allowed]) -> List<Symptom> {
  gain = circuit.process.gain.abs()
  due = limits.first_where(each => each.figure is :recovery_time)?.value else 0.0
  trace = transient.follow_until(circuit, load.distance(), least_swing / 100.0, part => {
    is_due_for_a_look(part)
      and part.pieces[part.pieces.size - 1].start * part.tick > recovery_overrun * due
      and symptom.worst_excess(symptoms_in(part, gain, load, limits)) > 0.0
  }) else return [symptom.failure]

  symptoms_in(trace, gain, load, limits)
}
