// Plain textbook formulas for the tests to compare with. They share no arithmetic with the program.
import math
import ./controller { Transfer }
import ./response { Process }

pub data Complex { re: F64, im: F64 = 0.0 }

pub fn Complex.plus(self, other: Complex) -> Complex {
  Complex { re: @re + other.re, im: @im + other.im }
}

pub fn Complex.times(self, other: Complex) -> Complex {
  Complex { re: @re * other.re - @im * other.im, im: @re * other.im + @im * other.re }
}

pub fn Complex.over(self, other: Complex) -> Complex {
  square = other.re * other.re + other.im * other.im
  @times(Complex { re: other.re / square, im: -other.im / square })
}

pub fn Complex.length(self) -> F64 { @re.hypot(@im) }

// A generated byte picks a value between `low` and `high`, on a logarithmic scale.
pub fn spread(byte: u8, low: F64, high: F64) -> F64 { low * (high / low).pow(F64(byte) / 255.0) }

// A generated controller and process, in sizes that make both stable and unstable loops common.
pub data Drawn { bytes: [u8; 8], lag_count: u8, has_derivative: Bool, has_dead_time: Bool }

pub fn Drawn.process(self) -> Process {
  Process {
    gain: spread(@bytes[0], 0.5, 4.0),
    lags: List.filled_by(1 + Int(@lag_count) % 3, at => spread(@bytes[1 + at], 0.5, 50.0)),
    dead_time: if @has_dead_time { spread(@bytes[4], 0.2, 5.0) } else { 0.0 },
  }
}

pub fn Drawn.controller(self) -> Transfer {
  p = spread(@bytes[5], 0.1, 10.0)
  time = if @has_derivative { spread(@bytes[7], 0.1, 10.0) } else { 0.0 }
  Transfer { p, i: p / spread(@bytes[6], 0.5, 100.0), d: p * time, filter: time / 10.0 }
}

pub fn open_loop(controller: Transfer, process: Process, omega: F64) -> Complex {
  delay = process.dead_time * omega
  var value = Complex { re: controller.p, im: controller.d * omega - controller.i / omega }.over(
    Complex { re: 1.0, im: controller.filter * omega }
  ).times(Complex { re: process.gain * delay.cos(), im: -process.gain * delay.sin() })
  for lag in process.lags { value = value.over(Complex { re: 1.0, im: lag * omega }) }
  value
}

// The coefficients start with the constant one.
fn times_lag(polynomial: [F64], lag: F64) -> List<F64> {
  var product = copy polynomial
  product.push(0.0)
  for at, coefficient in polynomial { product[at + 1] += coefficient * lag }
  product
}

// Counts unstable poles by Routh's table. It ignores the dead time.
pub fn routh_count(controller: Transfer, process: Process) -> Int {
  var polynomial: List<F64> = [0.0, 1.0, controller.filter]
  for lag in process.lags { polynomial = times_lag(polynomial, lag) }
  for at, term in [controller.i, controller.p, controller.d] {
    polynomial[at] += process.gain * term
  }

  while polynomial.last() == 0.0 { _ = polynomial.pop() }

  var row = polynomial.reversed(), sign_changes = 0
  while row.size > 1 {
    ratio = row[0] / row[1]
    if ratio < 0.0 { sign_changes += 1 }
    for at in 2..row.size - 1 by 2 { row[at] -= ratio * row[at + 1] }
    row.remove(0)
  }

  sign_changes
}

// Frequencies that cover all that matters of a drawn loop.
fn frequency(at: Int) -> F64 { 1e-5 * 10.0.pow(F64(at) / 2000.0) }

const frequency_count = 17_000

fn from_critical_point(controller: Transfer, process: Process, omega: F64) -> Complex {
  open_loop(controller, process, omega).plus(Complex { re: 1.0 })
}

// How far 1 + L turns. A large turn is halved, or a straight line could pass -1 on the wrong side.
fn turn_between(controller: Transfer, process: Process, low: F64, high: F64) -> F64 {
  change = from_critical_point(controller, process, high)
    .over(from_critical_point(controller, process, low))
  angle = change.im.atan2(change.re)
  if angle.abs() < 0.5 { return angle }
  middle = (low + high) / 2.0
  turn_between(controller, process, low, middle) + turn_between(controller, process, middle, high)
}

// Counts unstable poles by adding up the angle of 1 + L over many samples.
pub fn sampled_count(controller: Transfer, process: Process) -> F64 {
  first = from_critical_point(controller, process, frequency(0))
  var angle = first.im.atan2(first.re)
  for at in 1..frequency_count {
    angle += turn_between(controller, process, frequency(at - 1), frequency(at))
  }

  (-angle / math.pi).round()
}

pub data Figures { gain_margin: F64, phase_margin: F64, sensitivity: F64 }

// Reads a stable loop's margins off many samples, with straight lines between them.
pub fn sampled_margins(controller: Transfer, process: Process) -> Figures {
  var found = Figures { gain_margin: F64.infinity(), phase_margin: 180.0, sensitivity: 1.0 }
  var before = open_loop(controller, process, frequency(0))
  for at in 1..frequency_count {
    here = open_loop(controller, process, frequency(at))
    found.sensitivity = max(found.sensitivity, 1.0 / here.plus(Complex { re: 1.0 }).length())
    if (before.im < 0.0) != (here.im < 0.0) and here.re < 0.0 {
      gain = -(before.re + (here.re - before.re) * before.im / (before.im - here.im))
      found.gain_margin = min(found.gain_margin, max(gain.abs(), 1.0 / gain.abs()))
    }

    if (before.length() < 1.0) != (here.length() < 1.0) {
      share = (before.length() - 1.0) / (before.length() - here.length())
      re = before.re + (here.re - before.re) * share
      im = before.im + (here.im - before.im) * share
      found.phase_margin = min(found.phase_margin, im.atan2(-re).abs().to_degrees())
    }

    before = here
  }

  found
}
