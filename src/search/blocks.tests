import ../number { Number }
import ../testing/samples { entry }

// The different samples of the blocks that have no halves, in order.
fn singles(block: Block) -> List<(Number, Number, Number)> {
  halves = block.halves(block.reaches())
  if halves.is_empty() {
    return block.samples().map(each => (each.proportional, each.integral, each.derivative))
  }

  var all = halves.flat_map(half => singles(half)).sorted()
  all.dedup()
  all
}

test "halving reaches each of a block's combinations" {
  derivatives = entry(:tv, each(0.5, 9), 9, 0.5).dial
  block = Block {
    proportional: entry(:kp, 0.1, 2, 0.1).dial,
    integral: entry(:tn, 990, 999, 1).dial,
    derivative: derivatives,
  }

  all = singles(block)
  expect all.size == 20 * 10 * (derivatives.last_position() + 1)
  expect all.first() == (0.1, 990, derivatives.lowest) and all.last() == (2, 999, 9)
}

test "the finest steps at the top of a range can be halved too" {
  finest = entry(:kp, 999_999_999.999998, 1_000_000_000, 0.000001).dial
  expect singles(Block {
    proportional: finest,
    integral: finest,
    derivative: entry(:tv, 0, 0, 1).dial,
  }).size == 9
}

internal const uneven = Block {
  proportional: entry(:kp, 1, 2, 1).dial,
  integral: entry(:tn, 100, 400, 1).dial,
  derivative: entry(:tv, 0, 0, 1).dial,
}

test "a block's samples are its ends and middles, and are mixed by ratio" {
  expect uneven.samples().map(each => (each.proportional, each.integral))
    == [(1, 100), (1, 200), (1, 400), (2, 100), (2, 200), (2, 400)]
  expect uneven.mixed([0.25, 0.0, 0.0, 0.25, 0.5, 0.0])
    == Settings { proportional: 2, integral: 141 }
}
