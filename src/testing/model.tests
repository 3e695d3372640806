// Plain textbook formulas for the tests to compare with. They share no arithmetic with the program.
import math
import ../controller { Transfer }
import ../frequency_response { Process }
import ../number { Number }

pub data Complex { re: F64, im: F64 = 0.0 }

pub fn Complex.plus(self, other: Complex) -> Complex {
  Complex { re: @re + other.re, im: @im + other.im }
}

pub fn Complex.times(self, other: Complex) -> Complex {
  Complex { re: @re * other.re - @im * other.im, im: @re * other.im + @im * other.re }
}

pub fn Complex.over(self, other: Complex) -> Complex {
  square = other.re * other.re + other.im * other.im
  @times(Complex { re: other.re / square, im: -other.im / square })
}

pub fn Complex.length(self) -> F64 { @re.hypot(@im) }

// A generated byte picks a value between `low` and `high`, on a logarithmic scale.
pub fn spread(byte: u8, low: F64, high: F64) -> F64 { low * (high / low).pow(F64(byte) / 255.0) }

pub type Shape =
  | few_lags
  | many_lags
  | far_apart_lags  // Some are a thousand times as long as others.
  | long_dead_time
  | pure_dead_time

// Every time in a drawn loop is multiplied by this.
pub table Pace | factor: Number {
  bench        | 1
  tension      | 0.01
  oven         | 100
}

// A generated controller and process, in sizes that make both stable and unstable loops common.
pub data Drawn {
  bytes: [u8; 8],
  lag_count: u8,
  has_derivative: Bool,
  has_dead_time: Bool,
  shape: Shape = :few_lags,
  pace: Pace = :bench,
}

fn Drawn.time(self, byte: u8, low: F64, high: F64) -> F64 {
  spread(byte, low, high) * F64(@pace.factor)
}

pub fn Drawn.process(self) -> Process {
  count = 1 + Int(@lag_count) % 3
  few = List.filled_by(count, at => @time(@bytes[1 + at], 0.5, 50.0))
  lags = match @shape {
    :few_lags | :long_dead_time => few
    :many_lags => few + List.filled_by(2 + count, at => @time(@bytes[at], 0.3, 5.0))
    :far_apart_lags => few + List.filled_by(count, at => @time(@bytes[3 - at], 0.001, 1000.0))
    :pure_dead_time => List<F64>()
  }

  dead_time = match @shape {
    :long_dead_time | :pure_dead_time => @time(@bytes[4], 2.0, 100.0)
    else => if @has_dead_time { @time(@bytes[4], 0.2, 5.0) } else { 0.0 }
  }

  // A low gain keeps a loop that's mostly dead time from being unstable nearly always.
  scale = if @shape is :long_dead_time | :pure_dead_time { 0.1 } else { 1.0 }
  Process { gain: spread(@bytes[0], 0.5, 4.0) * scale, lags, dead_time }
}

pub fn Drawn.controller(self) -> Transfer {
  p = spread(@bytes[5], 0.1, 10.0)
  time = if @has_derivative { @time(@bytes[7], 0.1, 10.0) } else { 0.0 }
  Transfer { p, i: p / @time(@bytes[6], 0.5, 100.0), d: p * time, filter: time / 10.0 }
}

// A controller's frequency response, in percent of output for each unit of the measurement.
pub trait FrequencyResponse { at_frequency(self, omega: F64) -> Complex }

pub Transfer is FrequencyResponse {
  fn at_frequency(self, omega: F64) -> Complex {
    Complex { re: @p, im: @d * omega - @i / omega }.over(Complex { re: 1.0, im: @filter * omega })
  }
}

pub fn open_loop(controller: any FrequencyResponse, process: Process, omega: F64) -> Complex {
  delay = process.dead_time * omega
  var value = controller.at_frequency(omega).times(Complex {
    re: process.gain * delay.cos_full_range(),
    im: -process.gain * delay.sin_full_range(),
  })

  for lag in process.lags { value = value.over(Complex { re: 1.0, im: lag * omega }) }
  value
}

// The coefficients start with the constant one.
fn times_lag(polynomial: [F64], lag: F64) -> List<F64> {
  var product = copy polynomial
  product.push(0.0)
  for at, coefficient in polynomial { product[at + 1] += coefficient * lag }
  product
}

// Counts unstable poles by Routh's table. It ignores the dead time.
pub fn routh_count(controller: Transfer, process: Process) -> Int {
  var polynomial: List<F64> = [0.0, 1.0, controller.filter]
  for lag in process.lags { polynomial = times_lag(polynomial, lag) }
  for at, term in [controller.i, controller.p, controller.d] {
    polynomial[at] += process.gain * term
  }

  while polynomial.last() == 0.0 { _ = polynomial.pop() }

  var row = polynomial.reversed(), sign_changes = 0
  while row.size > 1 {
    ratio = row[0] / row[1]
    if ratio < 0.0 { sign_changes += 1 }
    for at in 2..row.size - 1 by 2 { row[at] -= ratio * row[at + 1] }
    row.remove(0)
  }

  sign_changes
}

// These frequencies are far beyond all that matters of an oven or a tension loop.
pub const lowest = 1e-12
pub const highest = 1e12

// Once the dead time has turned the curve this far, its gain hardly changes in one turn. So each
// turn is taken as a circle, unless it goes around -1 and has to be counted.
fn is_circling(process: Process, omega: F64) -> Bool { process.dead_time * omega > 500.0 }

data Point { omega: F64, value: Complex }

// Samples the curve, closely wherever it could bear on the count or on a margin.
fn points(controller: any FrequencyResponse, process: Process) -> List<Point> {
  var all = List<Point>(), omega = lowest
  while omega < highest {
    value = open_loop(controller, process, omega)
    all.push(Point { omega, value })
    gain = value.length()
    step = omega * if 0.002 < gain < 500.0 { 0.005 } else { 0.1 }
    is_followed = if is_circling(process, omega) {
      gain >= 1.0 or open_loop(controller, process, omega + step).length() >= 1.0
    } else {
      gain > 0.002
    }

    omega += if is_followed { min(step, 0.4 / process.dead_time) } else { step }
  }

  all
}

fn Complex.from_critical_point(self) -> Complex { @plus(Complex { re: 1.0 }) }

// How far 1 + L turns. A large turn is halved, or a straight line could pass -1 on the wrong side.
fn turn_between(
  controller: any FrequencyResponse,
  process: Process,
  low: Point,
  high: Point,
) -> F64 {
  change = high.value.from_critical_point().over(low.value.from_critical_point())
  angle = change.im.atan2(change.re)
  if angle.abs() < 0.5 or max(low.value.length(), high.value.length()) < 1.0 { return angle }
  omega = (low.omega + high.omega) / 2.0
  middle = Point { omega, value: open_loop(controller, process, omega) }
  turn_between(controller, process, low, middle) + turn_between(controller, process, middle, high)
}

// Counts unstable poles by adding up the angle of 1 + L over many samples. Returns none if the gain
// never falls below 1 by more than rounding, since the curve then goes around -1 forever.
pub fn sampled_count(controller: any FrequencyResponse, process: Process) -> Int? {
  if open_loop(controller, process, highest).length() > 1.0 - 1e-11 { return none }
  all = points(controller, process)
  first = all[0].value.from_critical_point()
  var angle = first.im.atan2(first.re)
  for at in 1..all.size {
    angle += turn_between(controller, process, all[at - 1], all[at])
  }

  (-angle / math.pi).round().to_int() else panic("the angle is finite")
}

// Where a test changes its answer. The result is just on the side of `to`.
pub fn boundary(from: F64, to: F64, holds: fn(F64) -> Bool) -> F64 {
  at_first = holds(from)
  var low = from, high = to
  for _ in 0..30 {
    middle = (low + high) / 2.0
    if holds(middle) == at_first { low = middle } else { high = middle }
  }

  high
}

// The least value of a function that has one dip between two frequencies.
fn least(from: F64, to: F64, value_at: fn(F64) -> F64) -> F64 {
  nudge = (to - from) * 1e-5
  value_at(boundary(from, to, omega => value_at(omega + nudge) < value_at(omega)))
}

pub data Margins { gain_margin: F64, phase_margin: F64, sensitivity: F64 }

// Reads a stable loop's margins off many samples, and closes in on each crossing and each peak.
pub fn sampled_margins(controller: any FrequencyResponse, process: Process) -> Margins {
  var found = Margins { gain_margin: F64.infinity(), phase_margin: 180.0, sensitivity: 1.0 }
  all = points(controller, process)
  distances = all.map(point => point.value.from_critical_point().length())
  for at in 1..all.size - 1 {
    (before, here, after) = (all[at - 1], all[at], all[at + 1])
    if is_circling(process, before.omega) {
      found.gain_margin = min(found.gain_margin, 1.0 / here.value.length())
      found.sensitivity = max(found.sensitivity, 1.0 / (1.0 - here.value.length()).abs())
      continue
    }

    if distances[at] < min(distances[at - 1], distances[at + 1]) {
      nearest = least(before.omega, after.omega, omega => {
        open_loop(controller, process, omega).from_critical_point().length()
      })

      found.sensitivity = max(found.sensitivity, 1.0 / min(nearest, distances[at]))
    }

    if (before.value.im < 0.0) != (here.value.im < 0.0) and here.value.re < 0.0 {
      crossing =
        boundary(before.omega, here.omega, omega => open_loop(controller, process, omega).im < 0.0)
      gain = open_loop(controller, process, crossing).length()
      found.gain_margin = min(found.gain_margin, max(gain, 1.0 / gain))
    }

    if (before.value.length() < 1.0) != (here.value.length() < 1.0) {
      crossing = boundary(before.omega, here.omega, omega => {
        open_loop(controller, process, omega).length() < 1.0
      })

      value = open_loop(controller, process, crossing)
      found.phase_margin = min(found.phase_margin, value.im.atan2(-value.re).abs().to_degrees())
    }
  }

  found
}

test "the model gives the known margins of a delayed integrator, at any pace" {
  // The loop is exp(-t s) / 2 t s.
  time = each(0.001, 1.0, 3600.0)
  controller = Transfer { p: 5.0, i: 0.5 / time, d: 0.0, filter: 0.0 }
  process = Process { gain: 1.0, lags: [10.0 * time], dead_time: time }
  sampled = sampled_margins(controller, process)
  expect sampled_count(controller, process) == 0
  expect sampled.gain_margin.is_near(math.pi, 1e-9)
  expect sampled.phase_margin.is_near(90.0 - 0.5.to_degrees(), 1e-9)
  expect sampled.sensitivity.is_near(1.5905, 1e-4)
}

test "the model sees a pure dead time's gain at the highest frequencies" {
  controller = Transfer { p: 0.1, i: 0.001, d: 0.0008, filter: 0.001 }
  process = Process { gain: 1.0, lags: [], dead_time: 100.0 }
  sampled = sampled_margins(controller, process)
  expect sampled.gain_margin.is_near(1.25, 1e-9) and sampled.sensitivity.is_near(5.0, 1e-9)
  expect sampled_count(controller, process) == 0
  expect sampled_count(controller, Process { ..process, gain: 1.3 }) is none
}
