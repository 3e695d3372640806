// Follows the Nyquist curve over all frequencies, to count the closed loop's unstable poles and to
// show that the curve keeps its margins from the critical point, -1.
import math { pi, tau }
import ./frequency_response { Bounds, Loop, Sample }

// The area around -1 that the curve has to stay out of. By default it's just that point.
pub data Zone {
  gain_factor: F64 = 1.0,  // The real axis, from -gain_factor to -1/gain_factor.
  angle: F64 = 0.0,        // The unit circle, for this many radians to each side.
  radius: F64 = 0.0,       // A disk.
}

pub type Stability = stable | unstable(poles: Int) | inconclusive

// Where a sweep gives up. A band's width is its highest frequency over its lowest, less 1.
const min_width = 1e-8
const max_width = 100.0
const max_bands = 50_000
const max_omega = 1e40

// The angle between the negative real axis and the nearest of these phases.
pub fn angle_from_axis(min_phase: F64, max_phase: F64) -> F64 {
  axis_below = ((max_phase + pi) / tau).floor() * tau - pi
  if min_phase <= axis_below { return 0.0 }
  min(min_phase - axis_below, axis_below + tau - max_phase)
}

// The distance from -1 to the nearest point that's `angle` away from the negative real axis.
pub fn distance(min_gain: F64, max_gain: F64, angle: F64) -> F64 {
  (cos, sin) = (angle.cos(), angle.sin())
  along = min(max(cos, min_gain), max_gain) - cos
  (along * along + sin * sin).sqrt()
}

pub fn Zone.min_gain(self) -> F64 { min(1.0 / @gain_factor, 1.0 - @radius) }
fn Zone.max_gain(self) -> F64 { max(@gain_factor, 1.0 + @radius) }

// The zone with this share of each of its margins.
pub fn Zone.scaled(self, share: F64) -> Zone {
  Zone { gain_factor: @gain_factor.pow(share), angle: @angle * share, radius: @radius * share }
}

fn Zone.is_missed_by(self, band: Bounds) -> Bool {
  if band.max_gain < @min_gain() or band.min_gain > @max_gain() { return true }

  angle = angle_from_axis(band.min_phase, band.max_phase)
  (angle > 0.0 or band.max_gain < 1.0 / @gain_factor or band.min_gain > @gain_factor)
    and (angle > @angle or band.max_gain < 1.0 or band.min_gain > 1.0)
    and (@radius == 0.0 or distance(band.min_gain, band.max_gain, angle) > @radius)
}

// Counts whole turns of the phase, so that it changes just where the negative real axis is crossed.
fn turns(sample: Sample) -> F64 { ((pi - sample.phase()) / tau).floor() }

// Whether the curve is sure to enter the zone in this band. It only saves narrowing the band in
// vain.
fn Zone.is_hit_by(self, band: Bounds, low: Sample, high: Sample) -> Bool {
  crosses_axis = turns(low) != turns(high)
  crosses_circle = (low.gain() > 1.0) != (high.gain() > 1.0)
  angle = angle_from_axis(high.phase(), high.phase())
  (crosses_axis and 1.0 / @gain_factor < band.min_gain and band.max_gain < @gain_factor)
    or (crosses_circle and angle + band.max_phase - band.min_phase < @angle)
    or distance(high.gain(), high.gain(), angle) < @radius
}

// A sample below which the integral action keeps the loop's gain above this one.
pub fn first_sample(circuit: Loop, gain: F64) -> Sample? {
  var omega = circuit.controller.i * circuit.process.gain.abs() / gain
  while 0.0 < omega < F64.infinity() {
    omega /= 2.0
    sample = circuit.sample(omega)
    if circuit.min_gain_below(sample) > gain { return sample }
  }

  none
}

// Returns how often the curve goes clockwise around -1 as the frequency rises from 0, or none
// unless it's shown to stay out of the zone at every frequency.
pub fn sweep(circuit: Loop, zone: Zone) -> Int? {
  var low = try first_sample(circuit, zone.max_gain())
  var windings = turns(low), width = 1.0
  for _ in 0..max_bands {
    if circuit.max_gain_above(low.omega) < zone.min_gain() { return windings.to_int() }
    if width < min_width or low.omega > max_omega { return none }

    high = circuit.sample(low.omega * (1.0 + width))
    band = circuit.bounds_between(low, high)
    if zone.is_missed_by(band) {
      // A band that misses -1 can cross the axis to the left of it only if all its gains exceed 1.
      if band.min_gain > 1.0 { windings += turns(high) - turns(low) }
      low = high
      width = min(width * 1.5, max_width)
    } else {
      if zone.is_hit_by(band, low, high) { return none }
      width /= 3.0
    }
  }

  none
}

// The open loop has no unstable poles, so each winding stands for a pair in the closed loop.
pub fn stability(circuit: Loop) -> Stability {
  claim (result is :stable) == (sweep(circuit, Zone {}) == 0)
  claim if sweep(circuit, Zone {}) is none { result is :inconclusive }

  match sweep(circuit, Zone {}) {
    some(0) => :stable
    some(windings) if 0 < windings <= Int.max_value() / 2 => :unstable(2 * windings)
    else => :inconclusive
  }
}
