// Reads a machine's file. README.md describes the format.
import ./controller_section
import ./disturbance { Allowed, Figure, Load }
import ./frequency_response { Process }
import ./machine { Condition, Disturbance, Machine }
import ./margins { Margin, Required }
import ./number { Mark }
import ./quantities
import ./sections { Field, Mistake, Section }

fn read_margin(field: Field, margin: Margin) -> Required {
  claim if succeeds {
    result.margin == margin and result.value == F64(quantities.exact(field, field.value))
  }

  value = quantities.above(field, if margin is :phase { 0 } else { 1 })
  if margin is :phase and value >= 180.0 { fail field.mistake("has to be below 180") }
  Required { margin, value }
}

fn read_margins(section: Section) -> List<Required> {
  // No margin that the section states is dropped.
  claim if succeeds {
    every margin in Margin.all {
      if section.find(margin.label) is some(field) {
        any required in result { identical(required, read_margin(field, margin)) }
      }
    }
  }

  var found = List<Required>()
  for margin in Margin.all {
    if section.find(margin.label) is some(field) { found.push(read_margin(field, margin)) }
  }

  // With only a gain or a phase margin, the search would use up all of the other.
  if found.size < 2 and not found.any(required => required.margin is :sensitivity) {
    fail section.mistake("needs a peak sensitivity, or both a gain margin and a phase margin")
  }

  found
}

fn read_limit(field: Field, figure: Figure) -> Allowed {
  claim if succeeds {
    result.figure == figure
      and result.value == match figure {
        :recovery_time => quantities.seconds(field, field.value)
        else => F64(quantities.exact(field, field.value))
      }
  }

  value = match figure {
    :peak_deviation | :swing_back => F64(quantities.exact(field, field.value))
    :recovery_time => quantities.seconds(field, field.value)
  }

  if figure is :swing_back {
    if not (0.0 <= value <= 100.0) { fail field.mistake("has to be from 0 to 100") }
  } else if value <= 0.0 {
    fail field.mistake("has to be above 0")
  }

  Allowed { figure, value }
}

fn read_limits(section: Section) -> List<Allowed> {
  // No limit that the section states is dropped.
  claim if succeeds {
    every figure in Figure.all {
      if section.find(figure.label) is some(field) {
        any allowed in result { identical(allowed, read_limit(field, figure)) }
      }
    }
  }

  var found = List<Allowed>()
  for figure in Figure.all {
    if section.find(figure.label) is some(field) { found.push(read_limit(field, figure)) }
  }

  found
}

// Each lag has its unit, so a comma after a unit can't be a decimal one.
fn read_lags(field: Field) -> List<F64> {
  if field.value == "none" { return [] }
  words = field.value.words().list()
  if words.is_empty() {
    fail field.mistake("expected times such as `4 min, 30 s`, or `none`")
  }

  written = words.chunks(2).map(lag => lag.join(" "))
  lags = written.map(lag => quantities.seconds(field, lag.trim_suffix(",")))

  // `4 min 30 s` could be two lags, or one of 270 s.
  if written[..written.size - 1].first_where(lag => not lag.ends_with(",")) is some(lag) {
    fail field.mistake("needs a comma after `{lag}`, or else one time with one unit")
  }

  if field.value.ends_with(",") {
    fail field.mistake("ends in a comma, so the rest of the list may be missing")
  }

  lags
}

fn read_process(section: Section) -> Process {
  section.allow_only(["gain", "lags", "dead time", "load step"])
  gain_field = section.need("gain")
  gain = quantities.exact(gain_field, gain_field.value)
  if gain == 0 { fail gain_field.mistake("can't be 0") }

  lags = read_lags(section.need("lags"))
  dead_field = section.need("dead time")
  dead_time = quantities.seconds(dead_field, dead_field.value)
  if dead_time == 0.0 and lags.all(lag => lag == 0.0) {
    fail section.mistake("needs a lag or a dead time above 0")
  }

  Process { gain: F64(gain), lags, dead_time }
}

fn find_section(all: [Section], title: Str) -> read Section? {
  all.first_where(section => section.title == title)
}

fn read_disturbance(all: [Section], requirements: Section) -> Disturbance? {
  claim if succeeds {
    match result {
      some(given) => identical(given.limits, read_limits(requirements))
      none => read_limits(requirements).is_empty()
    }
  }

  limits = read_limits(requirements)
  section = find_section(all, "disturbance") else {
    stray = match limits.first() {
      some(limit) => requirements.need(limit.figure.label)
      none => try all.filter_map(other => other.find("load step")).first()
    }

    fail stray.mistake("needs a [disturbance] section")
  }

  section.allow_only(["load step", "tolerance"])
  step = quantities.above(section.need("load step"), 0)
  tolerance = quantities.above(section.need("tolerance"), 0)
  Disturbance { load: Load { step, tolerance }, limits }
}

fn read_own_step(section: Section) -> F64? { quantities.above(try section.find("load step"), 0) }

spec fn condition_names(all: [Section]) -> [Str] {
  all.filter_map(section => section.title.strip_prefix("condition "))
}

fn read_conditions(all: [Section]) -> List<Condition> {
  claim if succeeds {
    result.map(condition => condition.name) == condition_names(all)
  }

  var conditions = List<Condition>()
  for section in all {
    name = section.title.strip_prefix("condition ") else continue
    process = read_process(section)
    if conditions.first() is some(first) and (first.process.gain < 0.0) != (process.gain < 0.0) {
      fail section.mistake(
        "has a gain of the opposite sign to {first.name}, so no settings suit both"
      )
    }

    conditions.push(Condition { name, process, load_step: read_own_step(section) })
  }

  if conditions.is_empty() {
    fail Mistake { line: none, message: "there's no [condition NAME]" }
  }

  conditions
}

fn check_titles(all: [Section]) {
  var seen = Set<Text>()
  for section in all {
    title = section.title
    if title is not "controller" | "requirements" | "disturbance"
        and not title.starts_with("condition ") {
      fail section.mistake(
        "should be [controller], [requirements], [disturbance] or [condition NAME]"
      )
    }

    if seen.has(title) { fail section.mistake("is given twice") }
    seen.add(title)
  }
}

fn need_section(all: [Section], title: Str) -> read Section {
  find_section(all, title) else fail Mistake { line: none, message: "there's no [{title}]" }
}

fn uses_mark(field: Field, mark: Mark) -> Bool {
  field.value.words().any(word => word.trim_suffix(",").contains(mark.symbol))
}

// A file with both marks is refused, since one of them may be meant to separate thousands.
fn read_mark(all: [Section]) -> Mark {
  fields = all.flat_map(section => section.fields)
  comma = fields.first_where(field => uses_mark(field, :comma)) else return :point
  if fields.first_where(field => uses_mark(field, :point)) is some(point) {
    fail point.mistake("has a decimal point, but line {comma.line} has a decimal comma")
  }

  :comma
}

pub fn parse(bytes: [u8]) -> Machine {
  // Every condition in the file is in the machine, in the file's order.
  claim if succeeds {
    result.conditions.map(condition => condition.name) == condition_names(sections.parse(bytes))
  }

  // So is every margin that was read.
  claim if succeeds {
    identical(result.margins, read_margins(need_section(sections.parse(bytes), "requirements")))
  }

  // And every limit.
  claim if succeeds {
    identical(
      result.load_limits(),
      read_limits(need_section(sections.parse(bytes), "requirements")),
    )
  }

  claim if succeeds { result.controller.is_well_formed() }
  claim if succeeds { result.controller.has_fitting_symbols() }

  all = sections.parse(bytes)
  check_titles(all)
  controller = controller_section.read_controller(need_section(all, "controller"))

  requirements = need_section(all, "requirements")
  requirements.allow_only(
    Margin.all.map(margin => margin.label) + ["noise gain"] + Figure.all.map(figure => figure.label)
  )
  Machine {
    controller,
    margins: read_margins(requirements),
    max_noise_gain: quantities.above(requirements.need("noise gain"), 0),
    conditions: read_conditions(all),
    disturbance: read_disturbance(all, requirements),
    mark: read_mark(all),
  }
}
