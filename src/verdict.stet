// The final check. Settings can be recommended only as an Approved, which only this module makes.
//
// Once a machine has been read, a recommendation's safety rests on this module and on those that it
// imports, directly or not. None of them may import anything from search/, which only proposes.
import ./controller { Settings, Transfer }
import ./disturbance { Allowed, Load }
import ./frequency_response { Loop }
import ./machine { Condition, Machine }
import ./margins { Required }
import ./nyquist

pub type Fault = unstable(poles: Int) | inconclusive | short_of(List<Required>, List<Allowed>)

spec fn is_robust(circuit: Loop, wanted: [Required]) -> Bool {
  nyquist.sweep(circuit, nyquist.Zone {}) == 0
    and every required in wanted { margins.keeps(circuit, required) }
}

spec fn is_calm(machine: Machine, condition: Condition, transfer: Transfer) -> Bool {
  given = machine.disturbance else return true
  load = Load { step: condition.load_step else given.load.step, tolerance: given.load.tolerance }
  every allowed in given.limits { disturbance.meets(condition.under(transfer), load, allowed) }
}

// What's wrong with the loop in one condition, if anything.
pub fn fault(machine: Machine, condition: Condition, transfer: Transfer) -> Fault? {
  claim (result is none)
    == (is_robust(condition.under(transfer), machine.margins)
      and is_calm(machine, condition, transfer))
  claim if nyquist.stability(condition.under(transfer)) is :inconclusive {
    result is some(:inconclusive)
  }

  circuit = condition.under(transfer)
  match nyquist.stability(circuit) {
    :unstable(poles) => :unstable(poles)
    :inconclusive => :inconclusive
    :stable => {
      missed = machine.margins.filter(required => not margins.keeps(circuit, required))
      exceeded = machine.exceeded_in(condition, transfer)
      if missed.is_empty() and exceeded.is_empty() { none } else { :short_of(missed, exceeded) }
    }
  }
}

pub data Failure { condition: read Condition, fault: Fault }

// Each condition that has a fault, in the file's order.
pub fn failures(machine: Machine, transfer: Transfer) -> List<Failure> {
  var found = List<Failure>()
  for condition in machine.conditions {
    if fault(machine, condition, transfer) is some(its_fault) {
      found.push(Failure { condition, fault: its_fault })
    }
  }

  found
}

spec fn is_safe(machine: Machine, settings: Settings) -> Bool {
  machine.controller.can_enter(settings)
    and machine.allows_noise_of(machine.controller.transfer(settings))
    and every condition in machine.conditions {
      is_robust(condition.under(machine.controller.transfer(settings)), machine.margins)
        and is_calm(machine, condition, machine.controller.transfer(settings))
    }
}

pub type Approved { pub readonly machine: read Machine, pub readonly settings: Settings }
  claim is_safe(@machine, @settings)

// Starts again from the numbers that would be keyed in, so it doesn't matter how they were found.
pub fn approve(machine: Machine, settings: Settings) -> Approved? {
  claim (result is not none) == is_safe(machine, settings)
  claim if result is some(approved) {
    approved.settings == settings and identical(approved.machine, machine)
  }

  if not machine.controller.can_enter(settings) { return none }
  transfer = machine.controller.transfer(settings)
  if not machine.allows_noise_of(transfer) { return none }
  for condition in machine.conditions {
    if fault(machine, condition, transfer) is not none { return none }
  }

  Approved { machine, settings }
}
