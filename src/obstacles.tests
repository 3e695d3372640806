import ./controller { Derivative, Settings }
import ./margins { Required }
import ./number { Number }
import ./testing/model { spread }
import ./testing/samples { condition, entry, pi_machine }

fn approved(machine: Machine, settings: Settings) -> Approved {
  verdict.approve(machine, settings) else panic("the test's settings pass")
}

test "the limiting condition is the one that fails first, wherever it's listed" {
  // The quick one is nearer its sensitivity, but it's the slow one that more integral action hurts.
  var conditions = List.filled(3, condition("quick", 1.0, [10.0], 1.0))
  conditions[each(0..3)] = condition("slow", 1.0, [50.0], 1.0)
  machine = pi_machine(conditions)
  limiting = limiting_condition(approved(machine, Settings { proportional: 4, integral: 14 }))
  expect limiting.failure.condition.name == "slow"
  expect limiting.failure.fault == :short_of([machine.margins[1]], [])
}

test "in a tie, the limiting condition is the first in the file" {
  names = each(["a", "b"], ["b", "a"])
  machine = pi_machine(names.map(name => condition(name, 1.0, [50.0], 1.0)))
  limiting = limiting_condition(approved(machine, Settings { proportional: 4, integral: 14 }))
  expect limiting.failure.condition.name == names[0]
}

test "the growth is where the margin runs out" {
  // With Kp 1, the loop (s + i) / s (s + 1) crosses over at sqrt(i), with a phase margin of twice
  // atan(1 / sqrt(i)). That's 60 degrees when i is 3.
  var machine = pi_machine([condition("a", 1.0, [1.0], 0.0)])
  machine.margins = [
    Required { margin: :gain, value: 2.0 },
    Required { margin: :phase, value: 60.0 },
  ]
  limiting = limiting_condition(approved(machine, Settings { proportional: 1, integral: 1 }))
  expect limiting.growth.is_near(2.0, 0.001)
}

test "what stops each setting" {
  var machine = pi_machine([condition("a", 1.0, [10.0], 1.0)])
  usual = Settings { proportional: 5, integral: 9 }  // Its sensitivity is 1.598, and the limit 1.6.
  gain = machine.controller.proportional
  expect obstacle(approved(machine, usual), each(machine.controller.entries())) is some(:failure(_))
  expect obstacle(approved(machine, Settings { ..usual, proportional: 4 }), gain) is none

  machine.max_noise_gain = 5.0
  machine.controller.integral = entry(:tn, 9, 99, 1)
  expect obstacle(approved(machine, usual), gain) is some(:noise)
  expect obstacle(approved(machine, usual), machine.controller.integral) is some(:end_of_range)
}

// As the integral action grows, the slow condition's phase margin dips, and recovers once the
// crossover reaches the derivative.
fn dipping_machine(lag: F64, phase_margin: F64) -> Machine {
  var machine =
    pi_machine([condition("quick", 1.0, [10.0], 2.0), condition("slow", 1.0, [lag], 0.0)])
  machine.controller.form = :series
  machine.controller.proportional = entry(:kp, 0.0001, 1, 0.0001)
  machine.controller.derivative = Derivative { entry: entry(:tv, 0, 99, 1), filter: :ratio(10.0) }
  machine.margins = [
    Required { margin: :gain, value: 2.0 },
    Required { margin: :phase, value: phase_margin },
  ]
  machine
}

test "a condition that fails first is limiting, even if it recovers with more integral action" {
  machine = dipping_machine(100.0, 33.5)
  limiting = limiting_condition(approved(machine, Settings {
    proportional: 0.01,
    integral: 1,
    derivative: 10,
  }))

  expect limiting.failure.condition.name == "slow"
}

test "no condition fails with less growth, wherever a margin dips" (bytes: [u8; 2]) {
  lag = spread(bytes[0], 100.0, 1000.0)
  settings = Settings { proportional: 0.01, integral: Number(10 + Int(bytes[1])), derivative: 10 }
  loose = dipping_machine(lag, 1.0)
  start = approved(loose, settings)
  growths = List.filled_by(1000, at => 1.01.powi(at) - 1.0)

  // The margin that's required is a little above the bottom of the dip.
  var bottom = 180.0
  for at in 0..growths.size by 10 {
    if limiting_at(start, growths[at]) is not none { break }
    circuit = loose.conditions[1].under(grown(start, growths[at]))
    bottom = min(bottom, margins.measure(circuit, :phase) else panic("the loop is stable"))
  }

  machine = dipping_machine(lag, bottom + 0.15)
  tight = approved(machine, settings)
  limiting = limiting_condition(tight)
  for growth in growths {
    if growth < limiting.growth * 0.999 { expect limiting_at(tight, growth) is none }
  }
}
