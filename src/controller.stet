// A controller's own convention: what its three settings are called, and what they mean.
import ./dial { Dial }
import ./number { Number }

// With a gain P, an integral rate I, a derivative time D and a filter F = 1 + Tf s:
pub type Form =
  | ideal     // P (1 + I/s + D s/F)
  | series    // P (1 + I/s) (1 + D s)/F
  | parallel  // P + I/s + D s/F

pub type Action = proportional | integral | derivative

// A larger value of an inverse setting gives a weaker action.
pub table Symbol | label: Str | action: Action | is_inverse: Bool {
  kp             | "Kp"       | :proportional  | false
  xp             | "Xp"       | :proportional  | true
  tn             | "Tn"       | :integral      | true
  repeats        | "repeats"  | :integral      | false
  ki             | "Ki"       | :integral      | false
  tv             | "Tv"       | :derivative    | false
  kd             | "Kd"       | :derivative    | false
}

// One of the controller's settings. `seconds` is the length of the time in its unit, if it has one.
pub data Entry { symbol: Symbol, unit: Text = "", seconds: F64 = 1.0, dial: Dial }

// The derivative's filter has a fixed time, or else the derivative time divided by a ratio.
pub type Filter = ratio(F64) | seconds(F64)

pub data Derivative { entry: Entry, filter: Filter }

pub data Controller {
  form: Form,
  proportional: Entry,
  integral: Entry,
  derivative: Derivative?,
  span: F64?,  // The measuring span, if the controller takes its error as a percentage of that.
}

// Ki and Kd belong to the parallel form, and Tn, repeats and Tv to the others.
pub spec fn Controller.has_fitting_symbols(self) -> Bool {
  @proportional.symbol is :kp | :xp
    and (if @form is :parallel {
      @integral.symbol is :ki
    } else {
      @integral.symbol is :tn | :repeats
    })
    and if @derivative is some(given) {
      if @form is :parallel { given.entry.symbol is :kd } else { given.entry.symbol is :tv }
    }
}

// Products and quotients of such numbers stay far from a float's overflow and underflow.
pub spec fn is_moderate(value: F64) -> Bool { 1e-10 <= value <= 1e13 }

pub spec fn Entry.has_time_unit(self) -> Bool { 0.001 <= @seconds <= 3600.0 }

pub spec fn is_moderate_filter(filter: Filter) -> Bool {
  match filter {
    :ratio(value) | :seconds(value) => is_moderate(value)
  }
}

// This is true of any controller that's read from a file. Only its derivative can be turned off, so
// nothing is divided by a band or a time of 0.
pub spec fn Controller.is_well_formed(self) -> Bool {
  @proportional.symbol is :kp | :xp
    and @integral.symbol is :tn | :repeats | :ki
    and @proportional.dial.lowest > 0
    and @integral.dial.lowest > 0
    and @integral.has_time_unit()
    and (if @span is some(span) { is_moderate(span) })
    and if @derivative is some(derivative) {
      derivative.entry.symbol is :tv | :kd
        and derivative.entry.has_time_unit()
        and is_moderate_filter(derivative.filter)
    }
}

// The numbers that are keyed in. A derivative of 0 turns that action off, and its filter too.
pub data Settings { proportional: Number, integral: Number, derivative: Number = 0 }

// The P, I and D of a Form, with times in seconds.
pub data Terms { gain: F64, rate: F64, time: F64 }

// Every form comes down to (p + i/s + d s) / (1 + filter s), in percent of output for each unit of
// the measurement. So i is the strength of the integral action.
pub data Transfer { p: F64, i: F64, d: F64, filter: F64 }

fn Entry.term(self, value: Number) -> F64 {
  match @symbol {
    :kp => F64(value)
    :xp => 100.0 / F64(value)
    :tn => 1.0 / (F64(value) * @seconds)
    :repeats | :ki => F64(value) / @seconds
    :tv | :kd => F64(value) * @seconds
  }
}

pub fn Entry.weakest(self) -> Number {
  if @symbol.is_inverse { @dial.highest } else { @dial.lowest }
}

pub fn Entry.with_unit(self, text: Str) -> Text {
  if @unit.is_empty() { text } else { "{text} {@unit}" }
}

// The proportional and integral settings, and the derivative if there is one.
pub fn Controller.entries(self) -> List<Entry> {
  var all: List<Entry> = [@proportional, @integral]
  if @derivative is some(derivative) { all.push(derivative.entry) }
  all
}

pub fn Settings.of(self, action: Action) -> edit Number {
  match action {
    :proportional => @proportional
    :integral => @integral
    :derivative => @derivative
  }
}

spec fn is_on(dial: Dial, value: Number) -> Bool {
  dial.lowest <= value <= dial.highest and value.units % dial.step.units == 0
}

pub fn Controller.can_enter(self, settings: Settings) -> Bool {
  claim result
    == (is_on(@proportional.dial, settings.proportional)
      and is_on(@integral.dial, settings.integral)
      and match @derivative {
        some(given) => is_on(given.entry.dial, settings.derivative)
        none => settings.derivative == 0
      })

  has_derivative = match @derivative {
    some(derivative) => derivative.entry.dial.allows(settings.derivative)
    none => settings.derivative == 0
  }

  @proportional.dial.allows(settings.proportional)
    and @integral.dial.allows(settings.integral)
    and has_derivative
}

pub fn Controller.weakest(self) -> Settings {
  Settings {
    proportional: @proportional.weakest(),
    integral: @integral.weakest(),
    derivative: if @derivative is some(derivative) { derivative.entry.weakest() } else { 0 },
  }
}

pub fn Controller.terms(self, settings: Settings) -> Terms {
  Terms {
    gain: @proportional.term(settings.proportional),
    rate: @integral.term(settings.integral),
    time: if @derivative is some(derivative) {
      derivative.entry.term(settings.derivative)
    } else {
      0.0
    },
  }
}

fn Controller.filter_time(self, terms: Terms) -> F64 {
  derivative = @derivative else return 0.0
  if terms.time == 0.0 { return 0.0 }
  match derivative.filter {
    :seconds(seconds) => seconds
    :ratio(ratio) if @form is :parallel => terms.time / terms.gain / ratio
    :ratio(ratio) => terms.time / ratio
  }
}

pub fn Controller.transfer_of(self, terms: Terms) -> Transfer {
  Terms { gain, rate, time } = terms
  filter = @filter_time(terms)
  (p, i, d) = match @form {
    :ideal => (gain * (1.0 + rate * filter), gain * rate, gain * (time + filter))
    :series => (gain * (1.0 + rate * time), gain * rate, gain * time)
    :parallel => (gain + rate * filter, rate, time + gain * filter)
  }

  scale = if @span is some(span) { 100.0 / span } else { 1.0 }
  Transfer { p: p * scale, i: i * scale, d: d * scale, filter }
}

pub fn Controller.transfer(self, settings: Settings) -> Transfer { @transfer_of(@terms(settings)) }

// The gain at high frequencies, which is how far the output jumps if the measurement jumps by 1.
pub fn Transfer.jump(self) -> F64 {
  if @d == 0.0 { @p } else { @d / @filter }
}

// The furthest that the output then moves, apart from the integral action's ramp. It goes steadily
// from its jump to where the filter settles, and in the series form that can be much further.
pub fn Transfer.noise_gain(self) -> F64 { max(@jump(), @p - @i * @filter) }
