// Generated machines, as a technician would write them down. What the file's text means is worked
// out here from README.md alone, so nothing in this file may call the program.
import random { Rng }
import ../frequency_response { Process }
import ./model { Complex, FrequencyResponse, highest, lowest, spread }

pub table Unit | seconds: F64 {
  ms           | 0.001
  s            | 1.0
  min          | 60.0
  h            | 3600.0
}

pub type Layout = ideal | series | parallel
pub type Proportional = gain | gain_with_span | band_in_percent | band_in_units

pub data Convention {
  form: Layout,
  proportional: Proportional,
  has_repeats: Bool,  // In place of Tn. The parallel form has neither.
  integral_unit: Unit,
  derivative_unit: Unit?,
  filter_unit: Unit?,  // If there's none, the filter is a ratio.
}

// A PID controller as its manual gives it, with times in seconds.
pub data Pid { form: Layout, scale: F64, gain: F64, rate: F64, time: F64, filter: F64 }

pub Pid is FrequencyResponse {
  fn at_frequency(self, omega: F64) -> Complex {
    one = Complex { re: 1.0 }
    p = Complex { re: @gain }
    i = Complex { re: 0.0, im: -@rate / omega }
    d = Complex { re: 0.0, im: @time * omega }
    filter = Complex { re: 1.0, im: @filter * omega }
    output = match @form {
      :ideal => p.times(one.plus(i).plus(d.over(filter)))
      :series => p.times(one.plus(i)).times(one.plus(d)).over(filter)
      :parallel => p.plus(i).plus(d.over(filter))
    }

    output.times(Complex { re: @scale })
  }
}

// The frequency response's real part leaves out the integral action's ramp.
pub fn Pid.noise_gain(self) -> F64 {
  max(@at_frequency(highest).length(), @at_frequency(lowest).re)
}

// One of the controller's settings. Its numbers are in millionths, and `usual` suits the process.
pub data Knob { label: Text, unit: Text, from: Int, to: Int, step: Int, usual: F64 }

// Only the derivative may be turned off.
fn Knob.least(self) -> Int {
  max(@from.ceil_div(@step), if @label is "Tv" | "Kd" { 0 } else { 1 }) * @step
}

fn Knob.most(self) -> Int { @to / @step * @step }

pub fn Knob.allows(self, value: Int) -> Bool { @least() <= value <= @most() and value % @step == 0 }

// A wider band and a longer integral time act more weakly.
pub fn Knob.is_inverse(self) -> Bool { @label is "Xp" | "Tn" }

data Time { millionths: Int, unit: Unit }
pub data Product { name: Text, gain: Int, lags: List<Time>, dead_time: Time }

// The margins and the other plain numbers are in millionths too.
pub data Sheet {
  convention: Convention,
  knobs: List<Knob>,
  span: Int,
  filter: Int,
  margins: [Int?; 3],  // The gain margin, the phase margin and the peak sensitivity.
  noise_limit: Int,
  products: List<Product>,
  has_commas: Bool,
}

pub const margin_labels: List<Text> = ["gain margin", "phase margin", "peak sensitivity"]

pub fn real(millionths: Int) -> F64 { F64(millionths) / 1e6 }

pub fn millionths(value: F64) -> Int {
  (value * 1e6).round().to_int() else panic("the sheet's numbers are finite")
}

fn Time.seconds(self) -> F64 { real(@millionths) * @unit.seconds }

// The controller acts against the process, so the gain's sign is left out.
pub fn Product.process(self) -> Process {
  Process {
    gain: real(@gain.abs()),
    lags: @lags.map(lag => lag.seconds()),
    dead_time: @dead_time.seconds(),
  }
}

fn Convention.has_span(self) -> Bool { @proportional is :gain_with_span | :band_in_percent }
fn Convention.has_band(self) -> Bool { @proportional is :band_in_percent | :band_in_units }
fn Convention.has_tn(self) -> Bool { @form is not :parallel and not @has_repeats }

// What the controller does with these values keyed in, one for each knob.
pub fn Sheet.pid(self, values: [Int]) -> Pid {
  given = @convention
  gain = if given.has_band() { 100.0 / real(values[0]) } else { real(values[0]) }
  per_unit = if given.has_tn() { 1.0 / real(values[1]) } else { real(values[1]) }
  time = if given.derivative_unit is some(unit) { real(values[2]) * unit.seconds } else { 0.0 }
  filter = match given.filter_unit {
    _ if time == 0.0 => 0.0
    some(unit) => real(@filter) * unit.seconds
    none => (if given.form is :parallel { time / gain } else { time }) / real(@filter)
  }

  scale = if given.has_span() { 100.0 / real(@span) } else { 1.0 }
  Pid { form: given.form, scale, gain, rate: per_unit / given.integral_unit.seconds, time, filter }
}

pub fn Sheet.weakest(self) -> List<Int> {
  @knobs.map(knob => if knob.is_inverse() { knob.most() } else { knob.least() })
}

// Six places are always written, since a point before just three could be refused.
pub fn Sheet.spell(self, value: Int) -> Text {
  sign = if value < 0 { "-" } else { "" }
  mark = if @has_commas { "," } else { "." }
  "{sign}{value.abs() / 1_000_000}{mark}{(value.abs() % 1_000_000).zero_pad(6)}"
}

// The values as they're typed after `check`.
pub fn Sheet.words(self, values: [Int]) -> List<Text> { values.map(value => @spell(value)) }

fn Sheet.spell_time(self, time: Time) -> Text { "{@spell(time.millionths)} {time.unit.name}" }

pub fn Sheet.text(self) -> Text {
  var text = "[controller]\nform = {@convention.form.name}\n"
  for knob in @knobs {
    range = "{@spell(knob.from)} to {@spell(knob.to)} step {@spell(knob.step)}"
    text.add("{knob.label} = {range} {knob.unit}\n")
  }

  if @convention.has_span() { text.add("span = {@spell(@span)}\n") }
  if @convention.derivative_unit is not none {
    text.add(match @convention.filter_unit {
      some(unit) => "filter = {@spell(@filter)} {unit.name}\n"
      none => "filter = ratio {@spell(@filter)}\n"
    })
  }

  text.add("[requirements]\nnoise gain = {@spell(@noise_limit)}\n")
  for at, label in margin_labels {
    if @margins[at] is some(value) { text.add("{label} = {@spell(value)}\n") }
  }

  for product in @products {
    lags = product.lags.map(lag => @spell_time(lag)).join(", ")
    text.add("[condition {product.name}]\ngain = {@spell(product.gain)}\n")
    text.add("lags = {if lags.is_empty() { "none" } else { lags }}\n")
    text.add("dead time = {@spell_time(product.dead_time)}\n")
  }

  text
}

fn between(edit rng: Rng, low: F64, high: F64) -> F64 { spread(u8(rng.below(256)), low, high) }

fn one_of<T: Copy>(edit rng: Rng, choices: [T]) -> T { choices[rng.below(choices.size)] }

// It's kept within what a file may hold.
fn positive(value: F64) -> Int { millionths(value.clamp(1e-6, 1e8)) }

fn draw_time(edit rng: Rng, seconds: F64) -> Time {
  unit = one_of(edit rng, Unit.all)
  Time { millionths: if seconds == 0.0 { 0 } else { positive(seconds / unit.seconds) }, unit }
}

// Its longest lag or its dead time is about `pace` seconds.
fn draw_process(edit rng: Rng, pace: F64) -> Process {
  var lags = List<F64>()
  for at in 0..one_of(edit rng, [0, 1, 1, 2, 2, 3, 4, 5, 7]) {
    lags.push(if at == 0 { pace } else { pace * between(edit rng, 0.01, 1.0) })
  }

  has_dead_time = lags.is_empty() or rng.chance(0.85)
  dead_time = if has_dead_time { pace * between(edit rng, 0.02, 5.0) } else { 0.0 }
  Process { gain: between(edit rng, 0.05, 50.0), lags, dead_time }
}

fn draw_products(edit rng: Rng, typical: Process) -> List<Product> {
  sign = one_of(edit rng, [1, -1])
  List.filled_by(1 + rng.below(4), at => Product {
    name: "product{at}",
    gain: sign * positive(typical.gain * between(edit rng, 0.7, 1.4)),
    lags: typical.lags.map(lag => draw_time(edit rng, lag * between(edit rng, 0.6, 1.6))),
    dead_time: draw_time(edit rng, typical.dead_time * between(edit rng, 0.7, 1.4)),
  })
}

// The range starts at 0 or not, and its ends are seldom on a step.
fn draw_knob(edit rng: Rng, label: Str, unit: Str, wanted: F64) -> Knob {
  usual = wanted.clamp(1e-5, 1e7)
  decade = 10.0.pow((usual / between(edit rng, 5.0, 500.0)).log10().floor())
  step = positive(decade * one_of(edit rng, [1.0, 2.0, 2.5, 5.0]))
  from = if rng.chance(0.6) { 0 } else { positive(usual * between(edit rng, 0.01, 0.5)) }
  to = max(positive(usual * between(edit rng, 1.5, 30.0)), from + 2 * step)
  Knob { label, unit, from, to, step, usual }
}

fn draw_knobs(edit rng: Rng, given: Convention, usual: Pid) -> List<Knob> {
  is_parallel = given.form is :parallel
  (label, unit) = match given.proportional {
    :gain | :gain_with_span => ("Kp", "")
    :band_in_percent => ("Xp", "%")
    :band_in_units => ("Xp", one_of(edit rng, ["K", "°C", "N", "units"]))
  }

  first = if given.has_band() { 100.0 / usual.gain } else { usual.gain }
  var knobs: List<Knob> = [draw_knob(edit rng, label, unit, first)]

  factor = if is_parallel { usual.gain } else { 1.0 }
  rate = factor * usual.rate * given.integral_unit.seconds
  per = given.integral_unit.name
  knobs.push(
    if given.has_tn() {
      draw_knob(edit rng, "Tn", per, 1.0 / rate)
    } else {
      draw_knob(edit rng, if is_parallel { "Ki" } else { "repeats" }, "/{per}", rate)
    }
  )

  if given.derivative_unit is some(time_unit) {
    time = factor * usual.time / time_unit.seconds
    knobs.push(draw_knob(edit rng, if is_parallel { "Kd" } else { "Tv" }, time_unit.name, time))
  }

  knobs
}

// A rule of thumb, in the ideal form. It only places the knobs' ranges.
fn usual_pid(process: Process, scale: F64) -> Pid {
  longest = process.lags.max() else 0.0
  delay = process.dead_time + process.lags.sum() - 0.95 * longest
  Pid {
    form: :ideal,
    scale,
    gain: (0.1 + 0.3 * longest / delay) / process.gain / scale,
    rate: 1.0 / min(longest + 0.4 * delay, 8.0 * delay),
    time: 0.25 * delay,
    filter: 0.05 * delay,
  }
}

fn draw_margins(edit rng: Rng) -> [Int?; 3] {
  var margins: [Int?; 3] = [
    positive(between(edit rng, 1.2, 4.0)),
    positive(between(edit rng, 20.0, 70.0)),
    positive(between(edit rng, 1.2, 2.5)),
  ]

  // These are all the sets that a file may leave out.
  left_out: List<List<Size>> = [[], [0], [1], [2], [0, 1]]
  for at in one_of(edit rng, left_out) { margins[at] = none }
  margins
}

// The pace runs from a fast tension loop's 20 ms to a large oven's hour.
pub fn Sheet.draw(edit rng: Rng, convention: Convention) -> Sheet {
  pace = between(edit rng, 0.02, 3600.0)
  typical = draw_process(edit rng, pace)
  span = positive(between(edit rng, 10.0, 2000.0))
  usual = usual_pid(typical, if convention.has_span() { 100.0 / real(span) } else { 1.0 })
  Sheet {
    convention,
    knobs: draw_knobs(edit rng, convention, usual),
    span,
    filter: positive(match convention.filter_unit {
      some(unit) => usual.filter * between(edit rng, 0.3, 10.0) / unit.seconds
      none => between(edit rng, 2.0, 20.0)
    }),
    margins: draw_margins(edit rng),
    noise_limit: positive(usual.gain * usual.scale * between(edit rng, 1.0, 100.0)),
    products: draw_products(edit rng, typical),
    has_commas: rng.chance(0.5),
  }
}

// Values that can be keyed in, within a factor of `reach` of the usual ones. By default they pass
// about as often as not.
pub fn Sheet.draw_values(self, edit rng: Rng, reach: F64 = 3.4) -> List<Int> {
  @knobs.map(knob => {
    if knob.allows(0) and rng.chance(0.2) { return 0 }
    steps = positive(knob.usual * between(edit rng, 1.0 / reach, reach)) / knob.step
    (steps * knob.step).clamp(knob.least(), knob.most())
  })
}
