import ./controller { Derivative }
import ./dial { Value }
import ./disturbance { Allowed, Load }
import ./machine { Disturbance }
import ./testing/samples { condition, entry, pi_machine }

fn start_of(machine: Machine, full: Settings, percent: Percent) -> Settings? {
  approved = verdict.approve(machine, full) else panic("the full settings pass")
  :recommended(part) = start(approved, percent) else return none
  part.settings
}

fn fault_of(machine: Machine, settings: Settings) -> verdict.Fault? {
  verdict.fault(machine, machine.conditions[0], machine.controller.transfer(settings))
}

test "a gain is rounded down, and stays on a step that it lands on" {
  gain = entry(each(Symbol.kp, Symbol.ki, Symbol.kd), 0.01, 10, 0.01)
  expect weakened_value(gain, 0.59, 50) == 0.29
  expect weakened_value(gain, 0.58, 50) == 0.29
  expect weakened_value(gain, 0.57, 50) == 0.28
}

test "a band is rounded up, and stays on a step that it lands on" {
  band = entry(:xp, 0.1, 100, 0.1)
  expect weakened_value(band, 2.1, 70) == 3
  expect weakened_value(band, 2.2, 70) == 3.2
}

test "Tn, repeats and Tv don't change" {
  expect weakened_value(entry(each(Symbol.tn, Symbol.repeats, Symbol.tv), 1, 99, 1), 20, 50) == 20
}

test "the largest values and the finest steps are exact" {
  expect weakened_value(entry(:xp, 1, number.largest, 0.000001), number.largest, 1)
    == 100_000_000_000
  expect weakened_value(entry(:kp, 1, number.largest, 0.000001), 999_999_999.999999, 99)
    == 989_999_999.999999
}

test "a value may reach the end of its range, but isn't moved back into it" {
  var machine = pi_machine([condition("a", 1.0, [10.0], 1.0)])
  machine.controller.proportional = entry(:kp, 1, 10, 0.1)
  gain = Settings { proportional: 5, integral: 10 }
  expect start_of(machine, gain, 20) == Settings { ..gain, proportional: 1 }
  expect start_of(machine, gain, 19) is none

  machine.controller.proportional = entry(:xp, 1, 100, 1)
  band = Settings { proportional: 20, integral: 10 }
  expect start_of(machine, band, 20) == Settings { ..band, proportional: 100 }
  expect start_of(machine, band, 19) is none
}

fn parallel_machine(lowest_kd: Value) -> Machine {
  controller = Controller {
    form: :parallel,
    proportional: entry(:xp, 1, 999, 1),
    integral: entry(:ki, 0.01, 1, 0.01),
    derivative: Derivative { entry: entry(:kd, lowest_kd, 1, 0.1), filter: :ratio(8.0) },
    span: none,
  }

  Machine { ..pi_machine([condition("a", 1.0, [10.0], 1.0)]), controller }
}

test "in the parallel form all three change, and Kd may come to 0 if its range has that" {
  full = Settings { proportional: 25, integral: 0.4, derivative: 0.2 }
  expect start_of(parallel_machine(0.1), full, 50)
    == Settings { proportional: 50, integral: 0.2, derivative: 0.1 }
  expect start_of(parallel_machine(0), full, 40) == Settings { proportional: 63, integral: 0.16 }
  expect start_of(parallel_machine(0.1), full, 40) is none
}

test "there's no start that loses a margin" {
  machine = pi_machine([condition("a", 1.0, [1000.0], 1.0)])
  full = Settings { proportional: 100, integral: 20 }
  expect start_of(machine, full, 50) == Settings { ..full, proportional: 50 }

  lost = machine.margins.filter(required => required.margin is :phase | :sensitivity)
  expect fault_of(machine, Settings { ..full, proportional: 20 }) == :short_of(lost, [])
  expect start_of(machine, full, 20) is none
}

test "there's no start that's unstable" {
  var machine = pi_machine([condition("a", 100.0, [100.0, 100.0], 0.0)])
  machine.controller.derivative = Derivative { entry: entry(:tv, 0, 9, 1), filter: :ratio(100.0) }
  machine.max_noise_gain = 1e6
  full = Settings { proportional: 100, integral: 4, derivative: 2 }
  expect fault_of(machine, Settings { ..full, proportional: 5 }) == :unstable(2)
  expect start_of(machine, full, 5) is none
}

test "there's no start that exceeds a limit on the load step's response" {
  limit = each(
    Allowed { figure: :peak_deviation, value: 0.25 },
    Allowed { figure: :recovery_time, value: 40.0 },
  )

  var machine = pi_machine([condition("a", 1.0, [10.0], 1.0)])
  machine.disturbance = Disturbance { load: Load { step: 1.0, tolerance: 0.01 }, limits: [limit] }
  full = Settings { proportional: 5, integral: 10 }
  expect start_of(machine, full, 90) == Settings { ..full, proportional: 4.5 }
  expect fault_of(machine, Settings { ..full, proportional: 1 }) == :short_of([], [limit])
  expect start_of(machine, full, 20) is none
}
