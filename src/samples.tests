// Machines for the tests of several modules.
import ./controller { Controller, Entry, Symbol }
import ./dial { Dial, Step, Value }
import ./machine { Condition, Machine }
import ./margins { Required }
import ./response { Process }

pub fn entry(symbol: Symbol, from: Value, to: Value, step: Step) -> Entry {
  Entry { symbol, dial: Dial.between(from, to, step) else panic("the range holds a step") }
}

pub fn condition(name: Str, gain: F64, lags: [F64], dead_time: F64) -> Condition {
  Condition { name, process: Process { gain, lags: copy lags, dead_time } }
}

// An ideal PI controller, with a gain margin of 2, a phase margin of 45 and a sensitivity of 1.6.
pub fn pi_machine(conditions: [Condition]) -> Machine {
  Machine {
    controller: Controller {
      form: :ideal,
      proportional: entry(:kp, 0.1, 100, 0.1),
      integral: entry(:tn, 1, 9999, 1),
      derivative: none,
      span: none,
    },
    margins: [
      Required { margin: :gain, value: 2.0 },
      Required { margin: :phase, value: 45.0 },
      Required { margin: :sensitivity, value: 1.6 },
    ],
    max_noise_gain: 100.0,
    conditions: copy conditions,
  }
}
