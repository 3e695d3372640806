// Finds what keeps approved settings from being stronger.
import ./controller { Entry, Terms, Transfer }
import ./machine { Condition, Machine }
import ./verdict { Approved, Failure }

// A condition can fail, and then pass again with more integral action. So the action grows by at
// most this share between tries.
const max_stride = 0.02

// The condition that fails first as the integral action grows, here by the share `growth`.
pub data LimitingCondition { failure: Failure, growth: F64 }

pub type Obstacle = end_of_range | noise | failure(Failure)

// The failure is that of a listed condition, and all those before it pass.
spec fn is_first(failure: Failure, machine: Machine, transfer: Transfer) -> Bool {
  any at, condition in machine.conditions {
    identical(failure.condition, condition)
      and not passes(condition, machine, transfer)
      and every earlier in 0..at { passes(machine.conditions[earlier], machine, transfer) }
  }
}

spec fn passes(condition: Condition, machine: Machine, transfer: Transfer) -> Bool {
  verdict.fault(machine, condition, transfer) is none
}

fn first_failure(machine: Machine, transfer: Transfer) -> Failure? {
  claim match result {
    some(failure) => is_first(failure, machine, transfer)
    none => every condition in machine.conditions { passes(condition, machine, transfer) }
  }

  for condition in machine.conditions {
    if verdict.fault(machine, condition, transfer) is some(fault) {
      return Failure { condition, fault }
    }
  }

  none
}

fn grown(approved: Approved, growth: F64) -> Transfer {
  controller = approved.machine.controller
  terms = controller.terms(approved.settings)
  controller.transfer_of(Terms { ..terms, rate: terms.rate * (1.0 + growth) })
}

fn limiting_at(approved: Approved, growth: F64) -> LimitingCondition? {
  LimitingCondition {
    failure: try first_failure(approved.machine, grown(approved, growth)),
    growth,
  }
}

// This ignores the entry steps, since one coarse step could make several conditions fail at once.
pub fn limiting_condition(approved: Approved) -> LimitingCondition {
  claim is_first(result.failure, approved.machine, grown(approved, result.growth))

  // Enough integral action uses up any phase margin or sensitivity, so this ends.
  var kept = 0.0, missed = 1e-4
  while limiting_at(approved, missed) is none {
    kept = missed
    missed += min(missed, max_stride * (1.0 + missed))
  }

  for _ in 0..12 {
    middle = (kept + missed) / 2.0
    if limiting_at(approved, middle) is none { kept = middle } else { missed = middle }
  }

  limiting_at(approved, missed) else panic("a condition has just failed at this growth")
}

// What rules out making this one of the controller's settings a step stronger.
pub fn obstacle(approved: Approved, entry: Entry) -> Obstacle? {
  machine = approved.machine
  var stronger = approved.settings
  edit value = stronger.of(entry.symbol.action)
  value += if entry.symbol.is_inverse { -entry.dial.step } else { entry.dial.step }
  if not entry.dial.allows(value) { return :end_of_range }

  transfer = machine.controller.transfer(stronger)
  if not machine.allows_noise_of(transfer) { return :noise }
  :failure(try first_failure(machine, transfer))
}
