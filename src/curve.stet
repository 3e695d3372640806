// A signal over one step of time, which runs from 0 to 1. It's a sum of Legendre polynomials, since
// their last terms show how well it fits, and integrating one touches only its two neighbors.

pub const term_count = 10

pub data Curve { terms: [F64; term_count] = [0.0; term_count] }

// The integral of a polynomial is its weight times the next one less the one before.
fn weight(degree: Int) -> F64 { 0.5 / F64(2 * degree + 1) }

pub fn Curve.single(degree: Size, height: F64) -> Curve {
  var curve = Curve {}
  curve.terms[degree] = height
  curve
}

pub fn Curve.plus(self, other: Curve, factor: F64 = 1.0) -> Curve {
  var sum = self
  for k in 0..term_count { sum.terms[k] += factor * other.terms[k] }
  sum
}

pub fn Curve.times(self, factor: F64) -> Curve { Curve {}.plus(self, factor) }

pub fn Curve.raised(self, amount: F64) -> Curve { @plus(Curve.single(0, amount)) }

pub fn Curve.at(self, time: F64) -> F64 {
  var sum = 0.0, before = 0.0, value = 1.0
  for k in 0..term_count {
    sum += @terms[k] * value
    share = F64(k) / F64(k + 1)
    (before, value) = (value, (1.0 + share) * (2.0 * time - 1.0) * value - share * before)
  }

  sum
}

pub fn Curve.end(self) -> F64 { @terms.sum() }
pub fn Curve.mean(self) -> F64 { @terms[0] }

// The curve is never further than this from its mean, or than its `bound` from 0.
pub fn Curve.spread(self) -> F64 { @terms[1..].sum(term => term.abs()) }
pub fn Curve.bound(self) -> F64 { @mean().abs() + @spread() }

// The size of the last two terms. If they're small, the ones that were left out are smaller.
pub fn Curve.roughness(self) -> F64 { @terms[term_count - 2..].sum(term => term.abs()) }

// The term that doesn't fit is added to the last one, which keeps the end exact. That's Radau's
// rule, under which a lag settles however short it is against the step.
pub fn Curve.integral(self) -> Curve {
  var sum = Curve.single(0, weight(0) * @terms[0])
  for k in 0..term_count {
    sum.terms[min(k + 1, term_count - 1)] += weight(k) * @terms[k]
    if k > 0 { sum.terms[k - 1] -= weight(k) * @terms[k] }
  }

  sum
}

// Returns the x for which x + rate * x.integral() is this curve. So a constant decays at that rate.
pub fn Curve.decayed(self, rate: F64) -> Curve {
  var x = @terms, inverses = [0.0; term_count]
  inverses[0] = 1.0 / (1.0 + rate * weight(0))
  for k in 1..term_count {
    below = rate * weight(k - 1) * inverses[k - 1]
    diagonal = if k == term_count - 1 { 1.0 + rate * weight(k) } else { 1.0 }
    inverses[k] = 1.0 / (diagonal + below * rate * weight(k))
    x[k] -= below * x[k - 1]
  }

  x[term_count - 1] *= inverses[term_count - 1]
  for k in reverse 0..term_count - 1 {
    x[k] = (x[k] + rate * weight(k + 1) * x[k + 1]) * inverses[k]
  }

  Curve { terms: x }
}

// The product with the line from -1 to 1. The last term has to be 0.
fn Curve.times_line(self) -> Curve {
  var product = Curve {}
  for k in 1..term_count {
    product.terms[k] += 2.0 * F64(k) * weight(k - 1) * @terms[k - 1]
    product.terms[k - 1] += 2.0 * F64(k) * weight(k) * @terms[k]
  }

  product
}

// Each Legendre polynomial's part between two times, as a curve of its own.
fn parts_between(from: F64, to: F64) -> [Curve; term_count] {
  var parts = [Curve.single(0, 1.0); term_count]
  for k in 0..term_count - 1 {
    share = F64(k) / F64(k + 1)
    product = parts[k].times(from + to - 1.0).plus(parts[k].times_line(), to - from)
    parts[k + 1] = product.times(1.0 + share).plus(parts[max(k - 1, 0)], -share)
  }

  parts
}

// The part between two times, stretched to a whole step.
pub fn Curve.part(self, from: F64, to: F64) -> Curve {
  if from == 0.0 and to == 1.0 { return self }
  var sum = Curve {}
  for k, part in parts_between(from, to) { sum = sum.plus(part, @terms[k]) }
  sum
}

// The best fit to a signal that's this curve between two times, and 0 for the rest of the step.
pub fn Curve.placed(self, from: F64, to: F64) -> Curve {
  if from == 0.0 and to == 1.0 { return self }
  var fit = Curve {}
  for k, part in parts_between(from, to) {
    for j in 0..term_count { fit.terms[k] += part.terms[j] * @terms[j] * weight(j) }
    fit.terms[k] *= (to - from) / weight(k)
  }

  fit
}

fn Curve.slope(self) -> Curve {
  var slope = Curve {}
  for k in 0..term_count {
    for j in k + 1..term_count by 2 { slope.terms[k] += @terms[j] / weight(k) }
  }

  slope
}

// Where the curve passes a level, between two times at which it's on different sides of that.
pub fn Curve.crossing(self, level: F64, from: F64, to: F64) -> F64 {
  starts_above = @at(from) > level
  var low = from, high = to
  for _ in 0..30 {
    middle = (low + high) / 2.0
    if (@at(middle) > level) == starts_above { low = middle } else { high = middle }
  }

  high
}

// The start, each time at which the curve turns, and the end.
pub fn Curve.turns(self) -> List<F64> {
  slope = @slope()
  var times: List<F64> = [0.0], was_rising = slope.at(0.0) > 0.0
  if slope.spread() > slope.mean().abs() {
    stride = 0.5 / F64(term_count)
    for sample in 1..=2 * term_count {
      time = F64(sample) * stride
      is_rising = slope.at(time) > 0.0
      if is_rising != was_rising { times.push(slope.crossing(0.0, time - stride, time)) }
      was_rising = is_rising
    }
  }

  times.push(1.0)
  times
}
