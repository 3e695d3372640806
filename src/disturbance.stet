// The three figures of a loop's response to a load step, and whether they're within their limits.
// The final check relies on them.
import ./frequency_response { Loop }
import ./transient { Piece, Trace }

pub table Figure | label: Str       | unit: Str {
  peak_deviation | "peak deviation" | ""
  swing_back     | "swing back"     | " %"
  recovery_time  | "recovery time"  | " s"
}

pub data Figures { peak_deviation: F64, swing_back: F64, recovery_time: F64 }

// The greatest value of a figure that's acceptable.
pub data Allowed { figure: Figure, value: F64 }

// The step is in percent of output, and the tolerance in units of the measurement.
pub data Load { step: F64, tolerance: F64 }

// A swing back by less than this percentage counts as 0.
pub const least_swing = 0.1

// This only keeps a figure that's exactly at a limit or a round number, such as a peak of 1.1 x 3,
// from passing it by the rounding of floats.
pub const shave = 1.0 - 1e-12

// A followed response is off by less than this share of its size.
pub const fit_error = 1e-5

pub fn Figures.of(self, figure: Figure) -> F64 {
  match figure {
    :peak_deviation => @peak_deviation
    :swing_back => @swing_back
    :recovery_time => @recovery_time
  }
}

// The furthest that the response gets on one side, which is 1 for the load's and -1 for the other.
fn furthest(pieces: [Piece], side: F64) -> F64 {
  // Starting from the pieces' ends leaves few of them to look into.
  var most = 0.0
  for piece in pieces { most = max(most, side * piece.curve.end()) }
  for Piece { curve, .. } in pieces {
    if side * curve.mean() + curve.spread() <= most { continue }
    for time in curve.turns() { most = max(most, side * curve.at(time)) }
  }

  most
}

// The peak, and the furthest that the response swings back. In a long dead time it levels off at
// the process's gain, which is often a round number. The error of a fit mustn't carry it past that.
fn extremes(trace: Trace, circuit: Loop) -> (F64, F64) {
  (gain, back) = (circuit.process.gain.abs(), furthest(trace.pieces, -1.0))
  pushed = furthest(trace.pieces, 1.0)
  (max(if gain < pushed < gain * (1.0 + fit_error) { gain } else { pushed }, back), back)
}

// The seconds from the step until the response is within this distance of 0 for good.
fn last_beyond(trace: Trace, distance: F64) -> F64 {
  for Piece { start, width, curve } in reverse trace.pieces {
    if curve.bound() <= distance { continue }
    turns = curve.turns()
    last = turns.find_last_where(time => curve.at(time).abs() > distance) else continue
    part = match turns.get(last + 1) {
      some(next) => curve.crossing(distance.copysign(curve.at(turns[last])), turns[last], next)
      none => 1.0
    }

    return (trace.delay + start + part * width) * trace.tick
  }

  0.0
}

// The tolerance for a trace, which follows a step of 1 percent.
pub fn Load.distance(self) -> F64 { @tolerance / @step / shave }

fn follow(circuit: Loop, load: Load) -> Trace? {
  transient.follow(circuit, load.distance(), least_swing / 100.0)
}

// The loop has to be stable. Returns none if its response can't be followed until it has died away.
pub fn measure(circuit: Loop, load: Load) -> Figures? {
  trace = try follow(circuit, load)
  (peak, back) = extremes(trace, circuit)
  swing = 100.0 * back / peak
  Figures {
    peak_deviation: peak * load.step * shave,
    swing_back: if swing < least_swing { 0.0 } else { swing * shave },
    recovery_time: if peak <= load.distance() {
      0.0
    } else {
      last_beyond(trace, load.distance()) * shave
    },
  }
}

// True only if the response was followed until it died away, and its figure is within the limit.
pub spec fn meets(circuit: Loop, load: Load, allowed: Allowed) -> Bool {
  measure(circuit, load) is some(figures) and match allowed.figure {
    :peak_deviation => figures.peak_deviation <= allowed.value
    :swing_back => figures.swing_back <= allowed.value
    :recovery_time => figures.recovery_time <= allowed.value
  }
}

// The limits that a stable loop's response isn't shown to meet.
pub fn exceeded(circuit: Loop, load: Load, limits: [Allowed]) -> List<Allowed> {
  claim result.is_empty() == every allowed in limits { meets(circuit, load, allowed) }

  if limits.is_empty() { return [] }
  figures = measure(circuit, load) else return copy limits
  limits.filter(allowed => not (figures.of(allowed.figure) <= allowed.value))
}
