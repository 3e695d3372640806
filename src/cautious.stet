// Deliberately weaker settings, for a start on a running line.
import ./controller { Controller, Entry, Settings, Symbol }
import ./machine { Machine }
import ./number { Number }
import ./verdict { Approved, Failure }

// The share of the gain to start with.
pub type Percent = Int where 1 <= it <= 99

// `weaker` is the step that's nearest to the value's share, on its weak side.
spec fn is_share(entry: Entry, value: Number, percent: Percent, weaker: Number) -> Bool {
  (full, part, step) = (value.units, weaker.units, entry.dial.step.units)
  match entry.symbol {
    :kp | :ki | :kd => part % step == 0 and part * 100 <= full * percent < (part + step) * 100
    :xp => part % step == 0 and (part - step) * percent < full * 100 <= part * percent
    :tn | :repeats | :tv => part == full
  }
}

// The result may be outside the entry's range.
fn weakened_value(entry: Entry, value: Number, percent: Percent) -> Number {
  claim is_share(entry, value, percent, result)

  step = entry.dial.step
  match entry.symbol {
    :kp | :ki | :kd => step * (value.units * percent).floor_div(step.units * 100)
    :xp => step * (value.units * 100).ceil_div(step.units * percent)
    :tn | :repeats | :tv => value  // Their actions shrink with the gain.
  }
}

pub spec fn are_shares(
  controller: Controller,
  full: Settings,
  percent: Percent,
  part: Settings,
) -> Bool {
  is_share(controller.proportional, full.proportional, percent, part.proportional)
    and is_share(controller.integral, full.integral, percent, part.integral)
    and match controller.derivative {
      some(given) => is_share(given.entry, full.derivative, percent, part.derivative)
      none => part.derivative == 0
    }
}

pub fn weakened(controller: Controller, full: Settings, percent: Percent) -> Settings {
  claim are_shares(controller, full, percent, result)

  Settings {
    proportional: weakened_value(controller.proportional, full.proportional, percent),
    integral: weakened_value(controller.integral, full.integral, percent),
    derivative: match controller.derivative {
      some(derivative) => weakened_value(derivative.entry, full.derivative, percent)
      none => 0
    },
  }
}

// A start that's refused holds only the reason, so that its values can't be printed and copied.
pub type Start =
  | recommended(Approved)
  | out_of_range(Symbol)  // The first setting that can't be keyed in.
  | failing(List<Failure>)

// Why the final check refused weakened settings.
fn refusal(machine: Machine, settings: Settings) -> Start {
  claim result is not :recommended(_)

  for entry in machine.controller.entries() {
    if not entry.dial.allows(settings.of(entry.symbol.action)) {
      return :out_of_range(entry.symbol)
    }
  }

  // Less gain never means more noise, so that can't be the reason.
  :failing(verdict.failures(machine, machine.controller.transfer(settings)))
}

// Less gain can lose a margin, exceed a limit or even make a loop unstable. So these settings go
// through the final check like any others. That also refuses a Kp or Ki of 0, which no dial has.
pub fn start(full: Approved, percent: Percent) -> Start {
  spec weaker = weakened(full.machine.controller, full.settings, percent)
  claim match verdict.approve(full.machine, weaker) {
    some(approved) => result is :recommended(part) and identical(part, approved)
    none => result is not :recommended(_)
  }

  claim if result is :recommended(part) {
    are_shares(full.machine.controller, full.settings, percent, part.settings)
  }

  settings = weakened(full.machine.controller, full.settings, percent)
  approved = verdict.approve(full.machine, settings) else return refusal(full.machine, settings)
  :recommended(approved)
}
