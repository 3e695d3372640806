import math
import ./controller { Derivative }
import ./disturbance { Figure }
import ./machine { Disturbance }
import ./testing/samples { condition, entry, pi_machine }

// With a lag of 10 and a gain of 1, these make the loop exp(-dead_time s) / 2s.
const usual = Settings { proportional: 5, integral: 10 }

fn fault_at(gain: F64) -> Fault? {
  machine = pi_machine([condition("a", gain, [10.0], 1.0)])
  fault(machine, machine.conditions[0], machine.controller.transfer(usual))
}

test "a fault says what's wrong" {
  wanted = pi_machine([condition("a", 1.0, [10.0], 1.0)]).margins
  expect fault_at(1.0) is none
  expect fault_at(1.1) == :short_of([wanted[2]], [])
  expect fault_at(2.0) == :short_of(wanted, [])
  expect fault_at(math.pi) == :inconclusive
  expect fault_at(4.0) == :unstable(2)
}

test "one bad condition anywhere in the list is enough to refuse" {
  var conditions = List.filled(3, condition("good", 1.0, [10.0], 1.0))
  expect approve(pi_machine(conditions), usual) is not none

  conditions[each(0..3)] = condition("bad", each(1.1, math.pi, 4.0, 1000.0), [10.0], 1.0)
  expect approve(pi_machine(conditions), usual) is none
}

test "settings between two steps are refused" {
  machine = pi_machine([condition("a", 1.0, [10.0], 1.0)])
  expect approve(machine, Settings { ..usual, proportional: 4.95 }) is none
}

test "the noise gain may reach its limit, but not pass it" {
  var machine = pi_machine([condition("a", 1.0, [100.0], 1.0)])
  machine.controller.derivative = Derivative { entry: entry(:tv, 0, 9, 1), filter: :ratio(10.0) }
  settings = Settings { proportional: 2.2, integral: 100, derivative: 1 }
  machine.max_noise_gain = 24.2
  expect approve(machine, settings) is not none
  machine.max_noise_gain = 24.199999
  expect approve(machine, settings) is none
}

test "a margin that's missed by a millionth is refused" {
  // The loop exp(-s) / 2s has these margins.
  (margin, exact, stricter) = each(
    (margins.Margin.gain, math.pi, 1e-6),
    (margins.Margin.phase, 90.0 - 0.5.to_degrees(), 1e-6),
    (margins.Margin.sensitivity, 1.590490, -1e-6),
  )

  var machine = pi_machine([condition("a", 1.0, [10.0], 1.0)])
  machine.margins = [Required { margin, value: exact * (1.0 - stricter) }]
  expect approve(machine, usual) is not none
  machine.margins = [Required { margin, value: exact * (1.0 + stricter) }]
  expect approve(machine, usual) is none
}

test "a limit that any one condition exceeds by a millionth is enough to refuse" {
  (figure, at) = (each(Figure.all), each(0..3))
  var machine = pi_machine(List.filled(3, condition("good", 1.0, [10.0], 1.0)))
  machine.conditions[at] = Condition { ..condition("bad", 1.0, [40.0], 1.0), load_step: 9.0 }
  load = Load { step: 1.0, tolerance: 0.01 }
  circuit = machine.conditions[at].under(machine.controller.transfer(usual))
  figures = disturbance.measure(circuit, Load { ..load, step: 9.0 }) else panic("it dies away")
  exact = figures.of(figure)
  machine.disturbance = Disturbance { load, limits: [Allowed { figure, value: exact }] }
  expect approve(machine, usual) is not none
  machine.disturbance = Disturbance { load, limits: [Allowed { figure, value: exact * 0.999999 }] }
  expect approve(machine, usual) is none
}
