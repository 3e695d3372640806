// The three figures of a loop's response to a load step.
import ./frequency_response { Loop }
import ./symptom { Kind, Symptom }
import ./transient { Piece, Trace }

pub table Figure | label: Str       | unit: Str {
  peak_deviation | "peak deviation" | ""
  swing_back     | "swing back"     | " %"
  recovery_time  | "recovery time"  | " s"
}

pub data Figures { peak_deviation: F64, swing_back: F64, recovery_time: F64 }

// The greatest value of a figure that's acceptable.
pub data Allowed { figure: Figure, value: F64 }

// The step is in percent of output, and the tolerance in units of the measurement.
pub data Load { step: F64, tolerance: F64 }

// A swing back by less than this percentage counts as 0.
const least_swing = 0.1

// This only keeps a figure that's exactly at a limit or a round number, such as a peak of 1.1 x 3,
// from passing it by the rounding of floats.
const shave = 1.0 - 1e-12

// A followed response is off by less than this share of its size.
const fit_error = 1e-5

// Only this many of a response's crests on each side are symptoms.
const max_crests = 8

pub fn Figures.of(self, figure: Figure) -> F64 {
  match figure {
    :peak_deviation => @peak_deviation
    :swing_back => @swing_back
    :recovery_time => @recovery_time
  }
}

// The furthest that the response gets on one side, which is 1 for the load's and -1 for the other.
fn furthest(pieces: [Piece], side: F64) -> F64 {
  // Starting from the pieces' ends leaves few of them to look into.
  var most = 0.0
  for piece in pieces { most = max(most, side * piece.curve.end()) }
  for Piece { curve, .. } in pieces {
    if side * curve.mean() + curve.spread() <= most { continue }
    for time in curve.turns() { most = max(most, side * curve.at(time)) }
  }

  most
}

// The peak, and the furthest that the response swings back. In a long dead time it levels off at
// the process's gain, which is often a round number. The error of a fit mustn't carry it past that.
fn extremes(trace: Trace, circuit: Loop) -> (F64, F64) {
  (gain, back) = (circuit.process.gain.abs(), furthest(trace.pieces, -1.0))
  pushed = furthest(trace.pieces, 1.0)
  (max(if gain < pushed < gain * (1.0 + fit_error) { gain } else { pushed }, back), back)
}

// The seconds from the step until the response is within this distance of 0 for good.
fn last_beyond(trace: Trace, distance: F64) -> F64 {
  for Piece { start, width, curve } in reverse trace.pieces {
    if curve.bound() <= distance { continue }
    turns = curve.turns()
    last = turns.find_last_where(time => curve.at(time).abs() > distance) else continue
    part = match turns.get(last + 1) {
      some(next) => curve.crossing(distance.copysign(curve.at(turns[last])), turns[last], next)
      none => 1.0
    }

    return (trace.delay + start + part * width) * trace.tick
  }

  0.0
}

fn Load.distance(self) -> F64 { @tolerance / @step / shave }

fn follow(circuit: Loop, load: Load) -> Trace? {
  transient.follow(circuit, load.distance(), least_swing / 100.0)
}

// The loop has to be stable. Returns none if its response can't be followed until it has died away.
pub fn measure(circuit: Loop, load: Load) -> Figures? {
  trace = try follow(circuit, load)
  (peak, back) = extremes(trace, circuit)
  swing = 100.0 * back / peak
  Figures {
    peak_deviation: peak * load.step * shave,
    swing_back: if swing < least_swing { 0.0 } else { swing * shave },
    recovery_time: if peak <= load.distance() {
      0.0
    } else {
      last_beyond(trace, load.distance()) * shave
    },
  }
}

// True only if the response was followed until it died away, and its figure is within the limit.
pub spec fn meets(circuit: Loop, load: Load, allowed: Allowed) -> Bool {
  measure(circuit, load) is some(figures) and match allowed.figure {
    :peak_deviation => figures.peak_deviation <= allowed.value
    :swing_back => figures.swing_back <= allowed.value
    :recovery_time => figures.recovery_time <= allowed.value
  }
}

// The limits that a stable loop's response isn't shown to meet.
pub fn exceeded(circuit: Loop, load: Load, limits: [Allowed]) -> List<Allowed> {
  claim result.is_empty() == every allowed in limits { meets(circuit, load, allowed) }

  if limits.is_empty() { return [] }
  figures = measure(circuit, load) else return copy limits
  limits.filter(allowed => not (figures.of(allowed.figure) <= allowed.value))
}

// The response at so many seconds after the step.
data Point { time: F64, value: F64 }

// The response only rises or only falls from each of these points to the next.
fn outline(trace: Trace) -> List<Point> {
  var points: List<Point> = [Point { time: 0.0, value: 0.0 }]
  for Piece { start, width, curve } in trace.pieces {
    // A fit's error makes no turn, and no jump from the piece before.
    error = fit_error * curve.bound()
    parts: List<F64> = if curve.spread() > error { curve.turns() } else { [0.0, 1.0] }
    for part in parts {
      value = curve.at(part)
      if part > 0.0 or (value - points[points.size - 1].value).abs() > error {
        points.push(Point { time: (trace.delay + start + part * width) * trace.tick, value })
      }
    }
  }

  points
}

fn point_at(trace: Trace, time: F64) -> Point {
  ticks = time / trace.tick - trace.delay
  piece = trace.pieces.first_where(each => each.start <= ticks < each.start + each.width)
    else return Point { time, value: 0.0 }
  Point { time, value: piece.curve.at((ticks - piece.start) / piece.width) }
}

// The highest crests after a time, on one side.
fn crests(points: [Point], side: F64, after: F64 = 0.0) -> List<Point> {
  var found = List<Point>()
  for at in 1..points.size - 1 {
    height = side * points[at].value
    if points[at].time > after
        and side * points[at - 1].value < height
        and height >= side * points[at + 1].value {
      found.push(points[at])
    }
  }

  copy found.sorted_by(crest => -side * crest.value).first_items(max_crests)
}

// As in `extremes`, a response that levels off at the gain isn't beyond a level that allows that.
fn leveled(level: F64, gain: F64) -> F64 {
  if level >= gain { max(level, gain * (1.0 + fit_error)) } else { level }
}

// A point fails if it's beyond the level, which is negative on the side opposite to the load's.
fn beyond(level: F64, kind: Kind, points: [Point]) -> List<Symptom> {
  points.map(point => Symptom { kind, place: point.time, excess: point.value / level - 1.0 })
}

fn symptoms_in(trace: Trace, gain: F64, load: Load, limits: [Allowed]) -> List<Symptom> {
  points = outline(trace)
  peak = points.map(point => point.value.abs()).max() else panic("it has a start")
  limits.flat_map(allowed => match allowed.figure {
    :peak_deviation =>
      beyond(leveled(allowed.value / load.step / shave, gain), :peak, crests(points, 1.0))
    :swing_back => {
      level = peak * max(allowed.value, least_swing) / 100.0 / shave
      beyond(-level, :swing_back, crests(points, -1.0))
    }

    // Each side counts apart, since settings that pass lie between too slow and swinging out.
    :recovery_time => {
      due = point_at(trace, allowed.value / shave)
      beyond(leveled(load.distance(), gain), :late_high, crests(points, 1.0, due.time) + [due])
        + beyond(-load.distance(), :late_low, crests(points, -1.0, due.time) + [due])
    }
  })
}

// A response that rings on and on is looked at after 256 pieces, and each time that they double.
fn is_long(trace: Trace) -> Bool {
  count = trace.pieces.size
  count >= 256 and count & (count - 1) == 0
}

// The symptoms of a stable loop's limits. A long response is left unfinished if it's already seen
// to fail, and is well past any recovery time.
pub fn symptoms(circuit: Loop, load: Load, limits: [Allowed]) -> List<Symptom> {
  gain = circuit.process.gain.abs()
  due = limits.first_where(each => each.figure is :recovery_time)?.value else 0.0
  trace = transient.follow_until(circuit, load.distance(), least_swing / 100.0, part => {
    is_long(part)
      and part.pieces[part.pieces.size - 1].start * part.tick > 1.5 * due
      and symptom.worst_excess(symptoms_in(part, gain, load, limits)) > 0.0
  }) else return [symptom.failure]

  symptoms_in(trace, gain, load, limits)
}
