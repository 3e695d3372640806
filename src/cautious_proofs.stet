// Only proofs. They show that a cautious start weakens each of the controller's three actions by at
// least as much as was asked for, in every form. The program only looks at one setting at a time.
import ./cautious { Percent, are_shares }
import ./controller { Controller, Entry, Settings }
import ./number { Number }
import ./verdict { Approved }

// An action's exact strength, apart from a factor for units and span that no setting changes.
spec data Strength { over: Int, under: Int }

spec fn Strength.times(self, other: Strength) -> Strength {
  Strength { over: @over * other.over, under: @under * other.under }
}

spec fn strength(entry: Entry, value: Number) -> Strength {
  if entry.symbol.is_inverse {
    Strength { over: 1, under: value.units }
  } else {
    Strength { over: value.units, under: 1 }
  }
}

// Except in the parallel form, the gain multiplies the integral and derivative actions.
spec fn action(controller: Controller, settings: Settings, own: Strength) -> Strength {
  if controller.form is :parallel { return own }
  strength(controller.proportional, settings.proportional).times(own)
}

// The proportional, integral and derivative actions.
spec fn actions(controller: Controller, settings: Settings) -> [Strength] {
  [
    strength(controller.proportional, settings.proportional),
    action(controller, settings, strength(controller.integral, settings.integral)),
    action(controller, settings, Strength { over: settings.derivative.units, under: 1 }),
  ]
}

spec fn is_within(part: Strength, percent: Percent, full: Strength) -> Bool {
  part.over * full.under * 100 <= full.over * part.under * percent
}

// A factor that's the same on both sides keeps an action within its share.
proof fn factor_keeps_share(part: Strength, percent: Percent, full: Strength, factor: Strength) {
  require is_within(part, percent, full), factor.over >= 0, factor.under >= 0

  claim is_within(part.times(factor), percent, full.times(factor))
}

spec fn is_weak_enough(
  controller: Controller,
  part: Settings,
  percent: Percent,
  full: Settings,
) -> Bool {
  every at in 0..3 {
    is_within(actions(controller, part)[at], percent, actions(controller, full)[at])
  }
}

proof fn every_action_shrinks(
  controller: Controller,
  full: Settings,
  percent: Percent,
  part: Settings,
) {
  require controller.has_fitting_symbols(), controller.can_enter(full)
  require are_shares(controller, full, percent, part)

  claim is_weak_enough(controller, part, percent, full)

  spec weak = strength(controller.proportional, part.proportional)
  spec strong = strength(controller.proportional, full.proportional)
  factor_keeps_share(weak, percent, strong, strength(controller.integral, full.integral))

  // Tv is such a factor too, just as Tn or the repeats are.
  factor_keeps_share(weak, percent, strong, Strength { over: full.derivative.units, under: 1 })
}

pub proof fn no_action_exceeds_its_share(full: Approved, percent: Percent) {
  require full.machine.controller.has_fitting_symbols()

  spec controller = full.machine.controller
  claim if cautious.start(full, percent) returns :recommended(part) {
    is_weak_enough(controller, part.settings, percent, full.settings)
  }

  if cautious.start(full, percent) returns :recommended(part) {
    every_action_shrinks(controller, full.settings, percent, part.settings)
  }
}
