// Machines and settings for the tests of several modules.
import ../controller { Controller, Entry, Settings, Symbol }
import ../dial { Dial, Step, Value }
import ../frequency_response { Process }
import ../machine { Condition, Machine }
import ../machine_file
import ../margins { Required }
import ../typed_settings
import ./sheets { Sheet }

pub fn entry(symbol: Symbol, from: Value, to: Value, step: Step) -> Entry {
  Entry { symbol, dial: Dial.between(from, to, step) else panic("the range holds a step") }
}

pub fn condition(name: Str, gain: F64, lags: [F64], dead_time: F64) -> Condition {
  Condition { name, process: Process { gain, lags: copy lags, dead_time } }
}

// An ideal PI controller, with a gain margin of 2, a phase margin of 45 and a sensitivity of 1.6.
pub fn pi_machine(conditions: [Condition]) -> Machine {
  Machine {
    controller: Controller {
      form: :ideal,
      proportional: entry(:kp, 0.1, 100, 0.1),
      integral: entry(:tn, 1, 9999, 1),
      derivative: none,
      span: none,
    },
    margins: [
      Required { margin: :gain, value: 2.0 },
      Required { margin: :phase, value: 45.0 },
      Required { margin: :sensitivity, value: 1.6 },
    ],
    max_noise_gain: 100.0,
    conditions: copy conditions,
  }
}

// What the program reads from a sheet's file.
pub fn machine_from(sheet: Sheet) -> Machine { machine_file.parse(sheet.text()) }

// What it reads if these values, one for each of the sheet's knobs, are given to `check`.
pub fn settings_from(sheet: Sheet, values: [Int]) -> Settings {
  typed_settings.parse(machine_from(sheet), sheet.words(values))
}
