// The final check. Settings can be recommended only as an Approved, which only this module makes.
import ./controller { Settings }
import ./machine { Machine }
import ./margins { Required }
import ./nyquist
import ./response { Loop }

pub type Fault = unstable(poles: Int) | inconclusive | short_of(List<Required>)

spec fn is_robust(circuit: Loop, wanted: [Required]) -> Bool {
  nyquist.sweep(circuit, nyquist.Zone {}) == 0
    and every required in wanted { margins.keeps(circuit, required) }
}

// What's wrong with the loop in one condition, if anything.
pub fn fault(circuit: Loop, wanted: [Required]) -> Fault? {
  claim (result is none) == is_robust(circuit, wanted)
  claim if nyquist.stability(circuit) is :inconclusive { result is some(:inconclusive) }

  match nyquist.stability(circuit) {
    :unstable(poles) => :unstable(poles)
    :inconclusive => :inconclusive
    :stable => {
      missed = wanted.filter(required => not margins.keeps(circuit, required))
      if missed.is_empty() { none } else { :short_of(missed) }
    }
  }
}

spec fn is_safe(machine: Machine, settings: Settings) -> Bool {
  machine.controller.can_enter(settings)
    and machine.allows_noise_of(machine.controller.transfer(settings))
    and every condition in machine.conditions {
      is_robust(condition.under(machine.controller.transfer(settings)), machine.margins)
    }
}

pub type Approved { pub readonly machine: read Machine, pub readonly settings: Settings }
  claim is_safe(@machine, @settings)

// Starts again from the numbers that would be keyed in, so it doesn't matter how they were found.
pub fn approve(machine: Machine, settings: Settings) -> Approved? {
  claim (result is not none) == is_safe(machine, settings)
  claim if result is some(approved) {
    approved.settings == settings and identical(approved.machine, machine)
  }

  if not machine.controller.can_enter(settings) { return none }
  transfer = machine.controller.transfer(settings)
  if not machine.allows_noise_of(transfer) { return none }
  for condition in machine.conditions {
    if fault(condition.under(transfer), machine.margins) is not none { return none }
  }

  Approved { machine, settings }
}
