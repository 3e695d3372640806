// Reads the [controller] section of a machine's file.
import ./controller { Controller, Derivative, Entry, Filter, Form, Symbol }
import ./dial { Dial, Step, Value }
import ./quantities
import ./sections { Field, Section }

// A band is in percent of the span, or else in the units of the measurement.
const measured_units: List<Text> = ["K", "°C", "N", "units"]

// Returns the length of the time in the setting's unit, or 1 if it has none.
fn read_unit(field: Field, symbol: Symbol, unit: Str) -> F64 {
  match symbol {
    :kp => if unit.is_empty() { 1.0 } else { fail field.mistake("takes no unit") }
    :xp => {
      if unit != "%" and not measured_units.any(known => known == unit) {
        fail field.mistake("expected the unit %, {measured_units.join(", ")}")
      }

      1.0
    }
    :tn | :tv | :kd => quantities.unit_seconds(field, unit)
    :repeats | :ki => {
      time = unit.strip_prefix("/") else fail field.mistake("expected a unit such as /s or /min")
      quantities.unit_seconds(field, time)
    }
  }
}

spec fn is_usable(entry: Entry) -> Bool {
  entry.has_time_unit() and (entry.symbol is :tv | :kd or entry.dial.lowest > 0)
}

fn read_entry(field: Field, symbol: Symbol) -> Entry {
  claim if succeeds { result.symbol == symbol and is_usable(result) }

  words = field.value.words().list()
  usage = field.mistake("expected LOWEST to HIGHEST step STEP, and then any unit")
  [from_word, "to", to_word, "step", step_word, ..] = words else fail usage
  if words.size > 6 { fail usage }
  unit = words.get(5) else ""

  negative = field.mistake("the range can't be negative")
  from = Value.of(quantities.exact(field, from_word)) else fail negative
  to = Value.of(quantities.exact(field, to_word)) else fail negative
  step = Step.of(quantities.exact(field, step_word))
    else fail field.mistake("the step has to be above 0")

  // Keying in 0 turns an action off, and only the derivative may be off.
  lowest = if symbol is :tv | :kd or from > 0 { from } else { step }
  dial = Dial.between(lowest, to, step)
    else fail field.mistake("the range holds no usable multiple of the step")
  Entry { symbol, unit, seconds: read_unit(field, symbol, unit), dial }
}

// Reads whichever one of these settings the section has.
fn find_entry(section: Section, symbols: [Symbol]) -> Entry? {
  claim if succeeds and result is some(entry) { symbols.has(entry.symbol) and is_usable(entry) }

  var found: Entry? = none
  for symbol in symbols {
    field = section.find(symbol.label) else continue
    if found is some(other) {
      fail field.mistake("can't be given with {other.symbol.label}")
    }

    found = read_entry(field, symbol)
  }

  found
}

fn need_entry(section: Section, symbols: [Symbol]) -> Entry {
  find_entry(section, symbols)
    else fail section.mistake("needs a line for {symbols.map(symbol => symbol.label).join(" or ")}")
}

fn read_filter(field: Field) -> Filter {
  claim if succeeds { controller.is_moderate_filter(result) }

  if field.value.strip_prefix("ratio") is some(ratio) {
    return :ratio(quantities.above(Field { ..field, value: ratio.trim() }, 0))
  }

  if field.value.words().count() != 2 {
    fail field.mistake("expected a ratio or a time, as in `ratio 10` or `2 s`")
  }

  seconds = quantities.seconds(field, field.value)
  if seconds == 0.0 { fail field.mistake("has to be above 0") }
  :seconds(seconds)
}

fn read_derivative(section: Section, symbol: Symbol) -> Derivative? {
  claim if succeeds and result is some(derivative) {
    derivative.entry.symbol == symbol
      and is_usable(derivative.entry)
      and controller.is_moderate_filter(derivative.filter)
  }

  if find_entry(section, [symbol]) is some(entry) {
    return Derivative { entry, filter: read_filter(section.need("filter")) }
  }

  if section.find("filter") is some(field) { fail field.mistake("needs {symbol.label}") }
  none
}

fn read_span(section: Section, proportional: Entry) -> F64? {
  claim if succeeds and result is some(span) { controller.is_moderate(span) }

  is_percent = proportional.unit == "%"
  field = section.find("span") else {
    if is_percent {
      fail section.mistake("needs a line for span, since Xp is in %")
    }

    return none
  }

  if proportional.symbol is :xp and not is_percent {
    fail field.mistake("can't be given with Xp in {proportional.unit}")
  }

  quantities.above(field, 0)
}

pub fn read_controller(section: Section) -> Controller {
  claim if succeeds { result.is_well_formed() and result.has_fitting_symbols() }

  form_field = section.need("form")
  form = Form.from_name(form_field.value)
    else fail form_field.mistake("expected ideal, series or parallel")

  // Ki and Kd are gains of their own, while the others are multiplied by the proportional gain.
  integrals: List<Symbol> = if form is :parallel { [:ki] } else { [:tn, :repeats] }
  derivative: Symbol = if form is :parallel { :kd } else { :tv }
  proportionals: List<Symbol> = [:kp, :xp]
  symbols = proportionals + integrals + [derivative]
  section.allow_only(symbols.map(symbol => symbol.label) + ["form", "filter", "span"])

  proportional = need_entry(section, proportionals)
  span = read_span(section, proportional)
  Controller {
    form,
    proportional,
    integral: need_entry(section, integrals),
    derivative: read_derivative(section, derivative),
    span,
  }
}
