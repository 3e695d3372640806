import ../controller { Action, Derivative }
import ../dial { Value }
import ../testing/samples { condition, entry, pi_machine }

test "a derivative that's far too short or too long to matter isn't halved" {
  var machine = pi_machine([condition("a", 1.0, [100.0, 10.0], 5.0)])
  (from, to, cut) = each(
    (Value(0.000001), Value(0.001), Action.proportional),
    (Value(1), Value(100), Action.derivative),
    (Value(1_000_000), Value(1_000_000_000), Action.proportional),
  )
  derivative = entry(:tv, from, to, 0.000001)
  machine.controller.derivative = Derivative { entry: derivative, filter: :ratio(8.0) }
  block = Block {
    proportional: entry(:kp, 1, 2, 0.1).dial,
    integral: entry(:tn, 100, 100, 1).dial,
    derivative: derivative.dial,
  }

  reach = predicted(block, machine.controller, machine.conditions[0].process, 0.5)
  halves = block.halves(block.reaches().with_derivative_at_most(reach))
  expect halves[0].part(cut) != block.part(cut)
}

test "a derivative's effect is judged by the quantity that it changes most" {
  block = Block {
    proportional: entry(:kp, 1, 2, 1).dial,
    integral: entry(:tn, 9, 9, 1).dial,
    derivative: entry(:tv, 1, 2, 1).dial,
  }

  reach = observed(block, [[0.0, 0.0, 5.0, 5.0], [0.0, 0.01, 1.0, 1.1]])
  expect reach.is_near(0.1 * block.reaches().longest(), 1e-9)
  expect observed(block, [[0.0, 1.0, 0.0, 1.0]]) == F64.infinity()
}
