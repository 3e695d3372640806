// Finds the symptoms of a loop's margins, by walking along its Nyquist curve. They only guide the
// search: a walk can overlook one, unlike the sweeps in nyquist.stet that decide.
import math { pi, tau }
import ../frequency_response { Loop, Sample }
import ../nyquist { Zone }
import ./symptom { Kind, Symptom }

// A walk covers gains this many times beyond the zone's, so that a symptom is seen before it fails.
const lookout_factor = 2.0

// It ends after this many turns. Later ones have less gain, unless there's a hump.
const max_turns = 2.0

// From one sample to the next, the frequency grows by at most this share, and the phase changes by
// at most this many radians.
const max_stride = 0.15

// A stride that had to be halved grows back slowly, so that few samples are taken in vain.
const stride_growth = 1.1

// The best settings' curve often runs along the disk's edge, with two shallow dips. So strides are
// shorter within this distance of it.
const edge_width = 0.01
const edge_stride = 0.03

// A crossing is narrowed to far less than the search can resolve, which takes only a few steps.
const crossing_precision = 1e-9
const max_crossing_steps = 30

// These sections narrow a dip some thousands of times. That's enough, since its bottom is flat.
const golden_section = 0.382
const section_count = 18

// At this many times the filter's frequency, the gain has long stopped rising.
const far_above_filter = 1e3

// A hump's top only shows once there are samples beyond it. So they go on for this factor in
// frequency, after the gain has become too small to matter.
const hump_overrun = 4.0

// The samples from `start` on, for `max_turns` or until the gain stays below `least_gain`.
fn walk(circuit: Loop, start: Sample, least_gain: F64, radius: F64) -> List<Sample> {
  var samples: List<Sample> = [start], low = start, stride = max_stride
  while low.phase() > start.phase() - max_turns * tau
      and circuit.max_gain_above(low.omega) > least_gain {
    high = circuit.sample(low.omega * (1.0 + stride))
    if high.omega == low.omega { break }
    if (high.phase() - low.phase()).abs() > max_stride {
      stride /= 2.0
    } else {
      samples.push(high)
      low = high
      is_at_edge = (distance(high) - radius).abs() < edge_width
      stride = min(stride * stride_growth, if is_at_edge { edge_stride } else { max_stride })
    }
  }

  samples
}

// The sample between two others at which `level` is 0, by the Illinois rule.
fn crossing(circuit: Loop, from: Sample, to: Sample, level: fn(Sample) -> F64) -> Sample {
  var far = from.omega, far_level = level(from), near = to
  for _ in 0..max_crossing_steps {
    if level(near).abs() < crossing_precision { break }
    next = circuit.sample(near.omega + (far - near.omega) * level(near) / (level(near) - far_level))
    if level(next) * level(near) < 0.0 {
      (far, far_level) = (near.omega, level(near))
    } else {
      far_level /= 2.0
    }

    near = next
  }

  near
}

// The sample with the least `level`, by golden sections. The middle one of three has to be lowest.
fn bottom(circuit: Loop, three: [Sample], level: fn(Sample) -> F64) -> Sample {
  var low = three[0].omega, high = three[2].omega, best = three[1], least = level(best)
  for _ in 0..section_count {
    far = if high - best.omega > best.omega - low { high } else { low }
    var other = circuit.sample(best.omega + golden_section * (far - best.omega))
    value = level(other)
    if value < least { (best, other, least) = (other, best, value) }
    if other.omega > best.omega { high = other.omega } else { low = other.omega }
  }

  best
}

// The bottom of each dip in `level` that's `within` so much of 0.
fn bottoms(
  circuit: Loop,
  samples: [Sample],
  level: fn(Sample) -> F64,
  within: F64 = F64.infinity(),
) -> List<Sample> {
  levels = samples.map(level)
  var found = List<Sample>()
  for at in 1..samples.size - 1 {
    if levels[at] < levels[at - 1] and levels[at] <= levels[at + 1] and levels[at].abs() < within {
      found.push(bottom(circuit, samples[at - 1..at + 2], level))
    }
  }

  found
}

// A derivative can make the gain rise again, many turns later. This returns a sample a turn before
// the top of that.
fn before_hump(circuit: Loop, last: Sample, least_gain: F64) -> Sample? {
  if circuit.controller.d == 0.0 or circuit.process.dead_time == 0.0 { return none }
  if circuit.max_gain_above(last.omega) <= least_gain { return none }

  var octaves: List<Sample> = [circuit.sample(last.omega / 2.0)], omega = last.omega
  while omega * circuit.controller.filter < far_above_filter
      and circuit.max_gain_above(omega / hump_overrun) > least_gain {
    octaves.push(circuit.sample(omega))
    omega *= 2.0
  }

  top = try bottoms(circuit, octaves, sample => -sample.gain()).first()
  circuit.sample(max(top.omega - tau / circuit.process.dead_time, last.omega / 2.0))
}

fn distance(sample: Sample) -> F64 {
  nyquist.distance(sample.gain(), sample.gain(), sample.phase() + pi)
}

// The symptoms of the curve's crossing a line, on which `level` is 0. Where it turns back near the
// line, two crossings appear or vanish at once, so how far it gets across is a symptom too.
fn crossings(
  circuit: Loop,
  samples: [Sample],
  kinds: (Kind, Kind),
  level: fn(Sample) -> F64,
  excess: fn(Sample) -> F64,
) -> List<Symptom> {
  var turns = List<(Sample, F64)>()
  for side in [1.0, -1.0] {
    for turn in bottoms(circuit, samples, sample => side * level(sample), max_stride) {
      turns.push((turn, -side * level(turn)))
    }
  }

  all = (copy samples + turns.map(turn => turn.0)).sorted_by(sample => sample.omega)
  var found = List<Symptom>(), was_above = level(all[0]) > 0.0
  for next in 1..all.size {
    if (level(all[next]) > 0.0) == was_above { continue }
    was_above = not was_above
    at = crossing(circuit, all[next - 1], all[next], level)
    found.push(Symptom { kind: kinds.0, place: at.omega.ln(), excess: excess(at) })
  }

  has_failed = found.any(each => each.excess > 0.0)
  for (at, depth) in turns {
    if excess(at) <= 0.0 { continue }
    found.push(Symptom {
      kind: kinds.1,
      place: at.omega.ln(),
      excess: if has_failed { depth } else { -depth.abs() },
    })
  }

  found
}

// `sign` is -1 for an unstable loop, whose margins count as negative.
fn symptoms_along(circuit: Loop, samples: [Sample], zone: Zone, sign: F64) -> List<Symptom> {
  var found = bottoms(circuit, samples, distance).map(at => Symptom {
    kind: :approach,
    place: at.omega.ln(),
    excess: zone.radius - sign * distance(at),
  })

  if zone.gain_factor > 1.0 {
    found += crossings(
      circuit,
      samples,
      (:axis_crossing, :axis_graze),
      at => (at.phase() / 2.0).cos(),
      at => zone.gain_factor.ln() - sign * at.gain().ln().abs(),
    )
  }

  if zone.angle > 0.0 {
    found += crossings(
      circuit,
      samples,
      (:circle_crossing, :circle_graze),
      at => at.gain() - 1.0,
      at => zone.angle - sign * nyquist.angle_from_axis(at.phase(), at.phase()),
    )
  }

  found
}

internal fn symptoms(circuit: Loop, zone: Zone) -> List<Symptom> {
  var found = List<Symptom>(), sign = 1.0
  if nyquist.stability(circuit) is not :stable {
    found.push(symptom.failure)
    sign = -1.0
  }

  most_gain = lookout_factor / zone.min_gain()
  least_gain = 1.0 / most_gain
  first = nyquist.first_sample(circuit, most_gain) else return found
  samples = walk(circuit, first, least_gain, zone.radius)
  found += symptoms_along(circuit, samples, zone, sign)
  if before_hump(circuit, samples[samples.size - 1], least_gain) is some(start) {
    found += symptoms_along(circuit, walk(circuit, start, least_gain, zone.radius), zone, sign)
  }

  // With no lag, the curve ends in a circle.
  if circuit.process.lags.sum() == 0.0 {
    gain = circuit.controller.jump() * circuit.process.gain.abs()
    found.push(Symptom { kind: :last_circle, excess: (gain / zone.min_gain()).ln() })
  }

  found
}
