// Reads a report as a technician would, and holds it against the model. Like the sheets, it may not
// call the program.
import ./model { Margins, boundary, sampled_count, sampled_margins }
import ./sheets { Knob, Pid, Product, Sheet, margin_labels, millionths, real }
import ./stepped { Record }

// Within this share of a limit, the model can't tell whether it's kept.
const doubt = 1e-6

pub const figure_labels: List<Text> = ["peak deviation", "swing back", "recovery time"]

// A number in the report has to have the file's decimal mark.
fn Sheet.read_number(self, word: Str) -> F64 {
  expect not word.contains(if @has_commas { "." } else { "," })
  word.replace(",", ".").to_float() else panic("{word} isn't a number")
}

fn rest_of_line(report: Str, start: Str) -> Text? {
  report.lines().filter_map(line => Text(try line.strip_prefix(start))).first()
}

// The settings that the report prints, which have to be ones that can be keyed in.
pub fn printed_values(sheet: Sheet, report: Str) -> List<Int> {
  expect report.count(" = ") == sheet.knobs.size
  sheet.knobs.map(knob => {
    rest = rest_of_line(report, "  {knob.label} = ") else panic("{knob.label} isn't printed")
    (word, unit) = rest.cut(' ')
    value = millionths(sheet.read_number(word))
    expect knob.allows(value) and (unit else "") == knob.unit
    value
  })
}

// By what share each required margin is kept. It's negative if the margin is missed.
fn Sheet.reserves(self, sampled: Margins) -> [F64?; 3] {
  [
    @margins[0].map(least => sampled.gain_margin / real(least) - 1.0),
    @margins[1].map(least => sampled.phase_margin / real(least) - 1.0),
    @margins[2].map(most => real(most) / sampled.sensitivity - 1.0),
  ]
}

// The least of those, or -1 if the loop isn't stable.
fn Sheet.reserve(self, pid: Pid, product: Product) -> F64 {
  if sampled_count(pid, product.process()) != 0 { return -1.0 }
  reserves = @reserves(sampled_margins(pid, product.process()))
  reserves.filter_map(each => each).min() else panic("a sheet has a margin")
}

fn Sheet.noise_reserve(self, pid: Pid) -> F64 { real(@noise_limit) / pid.noise_gain() - 1.0 }

fn Sheet.least_reserve(self, pid: Pid) -> F64 {
  var least = @noise_reserve(pid)
  for product in @products { least = min(least, @reserve(pid, product)) }
  least
}

pub fn expect_verdict(sheet: Sheet, values: [Int], has_passed: Bool) {
  reserve = sheet.least_reserve(sheet.pid(values))
  if has_passed { expect reserve > -doubt } else { expect reserve < doubt }
}

// `fault` is what the report says is wrong with this product, as in "fails on gain margin.".
fn expect_fault(sheet: Sheet, pid: Pid, product: Product, fault: Text?) {
  match sampled_count(pid, product.process()) {
    none => expect fault == "has an inconclusive stability count, which counts as a failure."
    some(0) => {
      if fault is some(said) { expect said.starts_with("fails on ") }
      for at, kept in sheet.reserves(sampled_margins(pid, product.process())) {
        is_named = fault is some(said) and said.contains(margin_labels[at])
        reserve = kept else F64.infinity()
        if is_named { expect reserve < doubt } else { expect reserve > -doubt }
      }
    }
    some(poles) => expect fault == "is unstable, with {poles} poles in the right half-plane."
  }
}

// A figure is shown to within one `digit`, on the safe side. `excess` is how far it's on that side.
fn expect_safe_rounding(excess: F64, digit: F64) { expect -1e-5 < excess < digit + 1e-5 }

fn expect_row(sheet: Sheet, pid: Pid, product: Product, row: Str) {
  cells = row.replace("> ", ">").replace("°", "").words().map(word => Text(word))
  count = sampled_count(pid, product.process())
  if count != 0 {
    expect cells == [if count is none { "inconclusive" } else { "unstable" }, "-", "-", "-"]
    return
  }

  expect cells.size == 4 and cells[0] == "stable"
  sampled = sampled_margins(pid, product.process())
  shown = cells[1..].map(cell => sheet.read_number(cell.trim_prefix(">")))
  expect cells[1].starts_with(">") == (sampled.gain_margin > 100.0)
  expect cells[3].starts_with(">") == (sampled.sensitivity > 100.0)
  expect_safe_rounding(min(sampled.gain_margin, 100.0) - shown[0], 0.01)
  expect_safe_rounding(sampled.phase_margin - shown[1], 0.1)
  expect_safe_rounding(shown[2] - min(sampled.sensitivity, 100.0), 0.01)
}

fn expect_requirements(sheet: Sheet, row: Str) {
  cells = row.replace("= ", "=").replace("°", "").words().map(word => Text(word))
  expect cells.size == 4 and cells[0] == "stable"
  for at, relation in [">=", ">=", "<="] {
    cell = cells[at + 1]
    shown = cell.strip_prefix(relation).map(word => millionths(sheet.read_number(word)))
    expect shown == sheet.margins[at] and (shown is none) == (cell == "-")
  }
}

fn expect_noise(sheet: Sheet, pid: Pid, line: Str) {
  [gain, relation, "the", "limit", "of", limit] = line.words().list() else panic("it says {line}")
  expected = pid.noise_gain()
  expect sheet.read_number(gain.trim_suffix(",")).is_near(expected, 0.0051 * expected + 1e-6)
  expect millionths(sheet.read_number(limit.trim_suffix("."))) == sheet.noise_limit
  if relation == "within" {
    expect sheet.noise_reserve(pid) > -1e-9
  } else {
    expect relation == "above" and sheet.noise_reserve(pid) < 0.0
  }
}

// The table of margins, the noise gain and each failure.
pub fn expect_evaluation(sheet: Sheet, values: [Int], report: Str) {
  pid = sheet.pid(values)
  (table_text, some(rest)) = report.cut_text("\n\nThe noise gain is ") else panic("it has no noise")
  expect_requirements(sheet, rest_of_line(table_text, "(required) ") else panic("it has no limits"))
  expect_noise(sheet, pid, rest.cut('\n').0)
  for product in sheet.products {
    row = rest_of_line(table_text, "{product.name} ") else panic("{product.name} has no row")
    expect_row(sheet, pid, product, row)
    expect_fault(sheet, pid, product, rest_of_line(rest, "{product.name} "))
  }
}

pub fn expect_action(sheet: Sheet, report: Str) {
  change = if sheet.products[0].gain > 0 { "fall" } else { "rise" }
  expect rest_of_line(report, "  The form is ")
    == "{sheet.convention.form.name}, and the output must {change} as the measurement rises."
}

fn Pid.grown(self, growth: F64) -> Pid { Pid { ..self, rate: @rate * (1.0 + growth) } }

fn Sheet.product(self, name: Str) -> Product {
  @products.first_where(product => product.name == name) else panic("{name} isn't in the file")
}

// The named condition fails where the report says that it does, and nothing fails before then.
fn expect_limiting_condition(sheet: Sheet, pid: Pid, report: Str) {
  named = sheet.product(rest_of_line(report, "Limiting condition: ") else panic("it names none"))
  line = rest_of_line(report, "  With ") else panic("it gives no growth")
  (percent, some(fault)) =
    line.cut_text(" % more integral action, it ") else panic("it says {line}")

  // The program finds the growth to within this share, and rounds it up to a tenth of a percent.
  precision = 5e-4
  most = sheet.read_number(percent) / 100.0
  least = max(most * (1.0 - precision) - 0.001, 0.0)
  expect sheet.reserve(pid.grown(most), named) < doubt
  growth = boundary(least, most, tried => sheet.reserve(pid.grown(tried), named) > 0.0)
  for part in 1..=16 {
    before = pid.grown(growth * (1.0 - precision) * F64(part) / 16.0)
    for product in sheet.products { expect sheet.reserve(before, product) > -doubt }
  }

  expect fault.starts_with("fails on ")
  for at, label in margin_labels {
    is_named = fault.contains(label)
    near = pid.grown(growth * if is_named { 1.0 + precision } else { 1.0 - precision })
    reserve = sheet.reserves(sampled_margins(near, named.process()))[at] else F64.infinity()
    if is_named { expect reserve < doubt } else { expect reserve > -doubt }
  }
}

// What the report says stops a setting from being a step stronger. It's silent if nothing does.
fn expect_obstacle(sheet: Sheet, values: [Int], at: Size, report: Str) {
  knob = sheet.knobs[at]
  (change, step) = if knob.is_inverse() { ("lower", -knob.step) } else { ("higher", knob.step) }
  said = rest_of_line(report, "  With {knob.label} one step {change}, ")
  var stronger = copy values
  stronger[at] += step
  expect (said == "it's out of range.") == not knob.allows(stronger[at])
  if not knob.allows(stronger[at]) { return }

  reason = said else return expect_verdict(sheet, stronger, true)
  pid = sheet.pid(stronger)
  if reason == "the noise gain is above its limit." {
    expect sheet.noise_reserve(pid) < 0.0
  } else {
    (name, some(fault)) = reason.cut(' ') else panic("it says {reason}")
    expect_fault(sheet, pid, sheet.product(name), fault)
  }
}

pub fn expect_obstacles(sheet: Sheet, values: [Int], report: Str) {
  expect_limiting_condition(sheet, sheet.pid(values), report)
  for at in 0..values.size { expect_obstacle(sheet, values, at, report) }
}

// Turns the knob a step at a time, until it's weak enough. That may take it out of its range.
fn turned_down(knob: Knob, full: Int, percent: Int) -> Int {
  var value = full
  while knob.label is "Kp" | "Ki" | "Kd" and value * 100 > full * percent { value -= knob.step }
  while knob.label == "Xp" and value * percent < full * 100 { value += knob.step }
  value
}

// The proportional, integral and derivative actions.
fn Pid.actions(self) -> [F64; 3] {
  if @form is :parallel { [@gain, @rate, @time] } else { [@gain, @gain * @rate, @gain * @time] }
}

// They name the first value that's out of range, or else each product that fails, in order.
fn expect_reasons(sheet: Sheet, values: [Int], reasons: Str) {
  for at, knob in sheet.knobs {
    if not knob.allows(values[at]) {
      expect reasons == "  {knob.label} would be out of range.\n"
      return
    }
  }

  expect_verdict(sheet, values, false)
  var lines = ""
  for product in sheet.products {
    fault = rest_of_line(reasons, "  {product.name} ")
    expect_fault(sheet, sheet.pid(values), product, fault)
    if fault is some(said) { lines.add("  {product.name} {said}\n") }
  }

  expect reasons == lines and reasons != ""
}

// `added` is what --cautious adds to the report that recommends the `full` values.
pub fn expect_cautious_start(sheet: Sheet, full: [Int], percent: Int, added: Str) {
  values = List.filled_by(full.size, at => turned_down(sheet.knobs[at], full[at], percent))
  if added.strip_prefix("\nNo cautious start is recommended at {percent} % of the gain.\n")
      is some(reasons) {
    return expect_reasons(sheet, values, reasons)
  }

  expect added.starts_with("\nRecommended for a cautious start, at {percent} % of the gain:\n")
  expect printed_values(sheet, added) == values and added.lines().size == 2 + values.size
  expect_verdict(sheet, values, true)
  for at, action in sheet.pid(values).actions() {
    expect action <= sheet.pid(full).actions()[at] * F64(percent) / 100.0 * (1.0 + 1e-12)
  }
}

// The least and the most that the model allows for the peak deviation, the swing back and the
// recovery time. The last jumps where a swing just touches the tolerance.
pub fn figure_ranges(record: Record, step: F64, tolerance: F64) -> [(F64, F64); 3] {
  (peak, swing) = (record.peak() * step, record.swing())
  [
    (peak * 0.999, peak * 1.001),
    (if swing < 0.11 { 0.0 } else { swing - 0.1 }, if swing < 0.09 { 0.0 } else { swing + 0.1 }),
    (
      record.recovery(tolerance / step * 1.001) * 0.999,
      record.recovery(tolerance / step * 0.999) * 1.001,
    ),
  ]
}

// A product's figures are rounded up, and it's said to fail on just the limits that they exceed.
pub fn expect_figures(
  sheet: Sheet,
  product: Product,
  ranges: [(F64, F64); 3],
  limits: [Int],
  report: Str,
) {
  (_, some(rest)) = report.cut_text("  load step  ") else panic("it has no second table")
  (table_text, some(failures)) = rest.cut_text("\n\nThe noise") else panic("it has no noise")
  row = rest_of_line(table_text, "{product.name} ") else panic("{product.name} has no row")
  [_, "%", peak, swing, "%", recovery, "s"] = row.words().list() else panic("it says {row}")
  fault = rest_of_line(failures, "{product.name} ") else ""
  for at, cell in [peak, swing, recovery] {
    (least, most) = ranges[at]
    expect least <= sheet.read_number(cell) <= if at == 1 { most.ceil() } else { most * 1.01 }
    if fault.contains(figure_labels[at]) {
      expect most > real(limits[at])
    } else {
      expect least <= real(limits[at])
    }
  }
}

// The last three cells of a row in each table, with no spaces or units.
fn figure_cells(report: Str, name: Str) -> List<Text> {
  rows = report.cut_text("\n\nThe noise").0.lines().filter(line => line.starts_with("{name} "))
  rows.flat_map(row => {
    text = row.replace("= ", "=").replace("> ", ">").replace("°", "")
    cells = text.words().filter(word => word is not "%" | "s").map(word => Text(word))
    copy cells.last_items(3)
  })
}

// The product's six figures as they're shown, if all of them are plain numbers.
pub fn shown_figures(sheet: Sheet, product: Product, report: Str) -> List<F64>? {
  cells = figure_cells(report, product.name)
  if not cells.all(cell => cell[0].is_digit()) { return none }
  cells.map(cell => sheet.read_number(cell))
}

// `report` requires all six figures, and `plain` shows how the same settings' figures are rounded.
// A figure differs just if it passes and was rounded past what's required, and is then shown as
// that.
pub fn expect_no_false_alarm(sheet: Sheet, product: Product, plain: Str, report: Str) {
  failures = report.cut_text("\n\nThe noise").1 else panic("it has no noise")
  fault = rest_of_line(failures, "{product.name} ") else ""
  for at, label in margin_labels + figure_labels {
    (required, rounded) =
      (figure_cells(report, "(required)")[at], figure_cells(plain, product.name)[at])
    excess = sheet.read_number(rounded) - sheet.read_number(required[2..])
    is_past = if required.starts_with(">=") { excess < 0.0 } else { excess > 0.0 }
    expected = if is_past and not fault.contains(label) { required[2..] } else { rounded[..] }
    expect figure_cells(report, product.name)[at] == expected
  }
}
