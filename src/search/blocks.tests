import ../controller { Derivative }
import ../number { Number }
import ../testing/samples { condition, entry, pi_machine }

// The different samples of the blocks that have no halves, in order.
fn singles(block: Block) -> List<(Number, Number, Number)> {
  halves = block.halves()
  if halves.is_empty() {
    return block.samples().map(each => (each.proportional, each.integral, each.derivative))
  }

  var all = halves.flat_map(half => singles(half)).sorted()
  all.dedup()
  all
}

test "halving reaches each of a block's combinations" {
  derivatives = entry(:tv, each(0.5, 9), 9, 0.5).dial
  block = Block {
    proportional: entry(:kp, 0.1, 2, 0.1).dial,
    integral: entry(:tn, 990, 999, 1).dial,
    derivative: derivatives,
  }

  all = singles(block)
  expect all.size == 20 * 10 * (derivatives.last_position() + 1)
  expect all.first() == (0.1, 990, derivatives.lowest) and all.last() == (2, 999, 9)
}

test "the finest steps at the top of a range can be halved too" {
  finest = entry(:kp, 999_999_999.999998, 1_000_000_000, 0.000001).dial
  expect singles(Block {
    proportional: finest,
    integral: finest,
    derivative: entry(:tv, 0, 0, 1).dial,
  }).size == 9
}

test "a derivative that's far too short or too long to matter isn't halved" {
  var machine = pi_machine([condition("a", 1.0, [100.0, 10.0], 5.0)])
  (from, to, cut) = each(
    (Value(0.000001), Value(0.001), Action.proportional),
    (Value(1), Value(100), Action.derivative),
    (Value(1_000_000), Value(1_000_000_000), Action.proportional),
  )
  derivative = entry(:tv, from, to, 0.000001)
  machine.controller.derivative = Derivative { entry: derivative, filter: :ratio(8.0) }
  var block = Block {
    proportional: entry(:kp, 1, 2, 0.1).dial,
    integral: entry(:tn, 100, 100, 1).dial,
    derivative: derivative.dial,
  }

  block.derivative_effect = block.effect_on(machine.controller, machine.conditions[0].process, 0.5)
  expect block.halves()[0].part(cut) != block.part(cut)
}

const uneven = Block {
  proportional: entry(:kp, 1, 2, 1).dial,
  integral: entry(:tn, 100, 400, 1).dial,
  derivative: entry(:tv, 0, 0, 1).dial,
}

test "a block's samples are its ends and middles, and are mixed by ratio" {
  expect uneven.samples().map(each => (each.proportional, each.integral))
    == [(1, 100), (1, 200), (1, 400), (2, 100), (2, 200), (2, 400)]
  expect uneven.mixed([0.25, 0.0, 0.0, 0.25, 0.5, 0.0])
    == Settings { proportional: 2, integral: 141 }
}

test "a dip between samples is no deeper than their lowered values" (lowest_at: i8, kp_effect: i8) {
  values = uneven.samples().map(each => {
    ((F64(each.integral) / 200.0).log2() - F64(lowest_at) / 128.0).powi(2)
      + F64(each.proportional) * F64(kp_effect)
  })

  // Each Kp is a sample, so what that adds needs no lowering.
  depth = 2.0 + 2.0.ln().powi(2) * (F64(lowest_at) / 32.0).abs()
  for at, floor in uneven.lowered(values) { expect floor.is_near(values[at] - depth, 1e-9) }
  expect uneven.lowered(values)[..3].any(floor => floor <= F64(kp_effect))
}

test "a derivative's effect is judged by the quantity that it changes most" {
  block = Block {
    proportional: entry(:kp, 1, 2, 1).dial,
    integral: entry(:tn, 9, 9, 1).dial,
    derivative: entry(:tv, 1, 2, 1).dial,
  }

  effect = block.effect_in([[0.0, 0.0, 5.0, 5.0], [0.0, 0.01, 1.0, 1.1]])
  expect effect.is_near(0.1 * block.reach(), 1e-9)
  expect block.effect_in([[0.0, 1.0, 0.0, 1.0]]) == F64.infinity()
}
