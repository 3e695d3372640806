// All that a technician says about one control loop of a machine.
import ./controller { Controller, Transfer }
import ./disturbance { Allowed, Load }
import ./frequency_response { Loop, Process }
import ./margins { Required }
import ./number { Mark }

// A condition's own load step takes the place of the common one.
pub data Condition { name: Text, process: Process, load_step: F64? = none }

pub data Disturbance { load: Load, limits: List<Allowed> }

pub data Machine {
  controller: Controller,
  margins: List<Required>,
  max_noise_gain: F64,
  conditions: List<Condition>,
  disturbance: Disturbance? = none,
  mark: Mark = :point,  // How the technician writes decimals.
} where not margins.is_empty(), not conditions.is_empty()

pub fn Condition.under(self, controller: Transfer) -> Loop {
  Loop { controller, process: @process }
}

pub fn Disturbance.load_in(self, condition: Condition) -> Load {
  Load { ..@load, step: condition.load_step else @load.step }
}

pub fn Machine.load_limits(self) -> [Allowed] {
  if @disturbance is some(given) { given.limits } else { [] }
}

pub fn Machine.without_disturbance(self) -> Machine { Machine { ..self, disturbance: none } }

// The limits that a condition's response exceeds. Its loop has to be stable.
pub fn Machine.exceeded_in(self, condition: Condition, controller: Transfer) -> List<Allowed> {
  given = @disturbance else return []
  disturbance.exceeded(condition.under(controller), given.load_in(condition), given.limits)
}

// The tolerance only lets a gain that's exactly at the limit, such as 2.2 x 11 at 24.2, survive the
// rounding of floats.
pub fn Machine.allows_noise_of(self, controller: Transfer) -> Bool {
  controller.noise_gain() <= @max_noise_gain * (1.0 + 1e-12)
}
