// The wording of what the technician reads.
import printf
import ./cautious { Percent, Start }
import ./controller { Settings, Transfer }
import ./machine { Condition, Machine }
import ./obstacles
import ./rounding
import ./search/search { Fallback }
import ./tables
import ./verdict { Approved, Failure, Fault }

fn name_of(condition: Condition) -> Text { printf.replace_control_chars(condition.name) }

fn settings_lines(machine: Machine, settings: Settings) -> Text {
  var lines = ""
  for entry in machine.controller.entries() {
    value = entry.dial.show(settings.of(entry.symbol.action), machine.mark)
    lines.add("  {entry.symbol.label} = {entry.with_unit(value)}\n")
  }

  lines
}

// Every condition's gain has the same sign.
fn action_line(machine: Machine) -> Text {
  change = if machine.conditions[0].process.gain > 0.0 { "fall" } else { "rise" }
  "  The form is {machine.controller.form.name}, and the output must {change} as the measurement rises.\n"
}

fn noise_line(machine: Machine, transfer: Transfer) -> Text {
  shown = rounding.by_size(transfer.noise_gain(), machine.mark)
  limit = rounding.as_given(machine.max_noise_gain, machine.mark)
  relation = if machine.allows_noise_of(transfer) { "within" } else { "above" }
  "The noise gain is {shown}, {relation} the limit of {limit}.\n"
}

fn describe(fault: Fault) -> Text {
  match fault {
    :unstable(poles) => "is unstable, with {poles} poles in the right half-plane"
    :inconclusive => "has an inconclusive stability count, which counts as a failure"
    :short_of(missed, exceeded) => {
      labels = missed.map(each => each.margin.label) + exceeded.map(each => each.figure.label)
      "fails on {labels.join(", ")}"
    }
  }
}

fn describe_failure(failure: Failure) -> Text {
  "{name_of(failure.condition)} {describe(failure.fault)}"
}

fn failure_lines(failures: [Failure], indent: Str = "") -> Text {
  failures.map(failure => "{indent}{describe_failure(failure)}.\n").join("")
}

fn evaluation(machine: Machine, settings: Settings) -> Text {
  transfer = machine.controller.transfer(settings)
  var text = "{tables.of_margins(machine, transfer)}\n"
  if machine.disturbance is some(given) {
    text.add("{tables.of_load_steps(machine, given, transfer)}\n")
  }

  text + noise_line(machine, transfer) + failure_lines(verdict.failures(machine, transfer))
}

fn obstacle_lines(approved: Approved) -> Text {
  machine = approved.machine
  limiting = obstacles.limiting_condition(approved)
  percent = rounding.in_percent(limiting.growth, machine.mark)
  var lines = "Limiting condition: {name_of(limiting.failure.condition)}\n"
  lines.add("  With {percent} % more integral action, it {describe(limiting.failure.fault)}.\n")
  for entry in machine.controller.entries() {
    obstacle = obstacles.obstacle(approved, entry) else continue
    reason = match obstacle {
      :end_of_range => "it's out of range"
      :noise => "the noise gain is above its limit"
      :failure(failure) => describe_failure(failure)
    }

    change = if entry.symbol.is_inverse { "lower" } else { "higher" }
    lines.add("  With {entry.symbol.label} one step {change}, {reason}.\n")
  }

  lines
}

fn approval(heading: Str, approved: Approved) -> Text {
  (machine, settings) = (approved.machine, approved.settings)
  "{heading}\n{settings_lines(machine, settings)}{action_line(machine)}\n"
    + "{evaluation(machine, settings)}\n{obstacle_lines(approved)}"
}

pub fn passed(approved: Approved) -> Text { approval("These settings pass:", approved) }

pub fn failed(machine: Machine, settings: Settings) -> Text {
  "These settings FAIL:\n{settings_lines(machine, settings)}\n{evaluation(machine, settings)}"
}

pub fn recommended(approved: Approved) -> Text { approval("Recommended settings:", approved) }

// This follows the recommended settings' report.
pub fn cautious_start(start: Start, percent: Percent) -> Text {
  refusal = "\nNo cautious start is recommended at {percent} % of the gain.\n"
  match start {
    :recommended(approved) => "\nRecommended for a cautious start, at {percent} % of the gain:\n"
      + settings_lines(approved.machine, approved.settings)
    :out_of_range(symbol) => "{refusal}  {symbol.label} would be out of range.\n"
    :failing(failures) => refusal + failure_lines(failures, indent: "  ")
  }
}

// It shows no settings, so that none can be copied by mistake.
pub fn nothing_found(machine: Machine, fallback: Fallback) -> Text {
  (subject, settings) = match fallback {
    :keeps_margins(strongest) =>
      ("the strongest settings that keep the margins and the noise limit", strongest)
    :weakest(weakest) => ("even the controller's weakest settings", weakest)
  }

  "No settings were found that pass. This is how {subject} do:\n\n{evaluation(machine, settings)}"
}
