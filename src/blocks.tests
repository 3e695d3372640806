import ./samples { entry }

fn singles(block: Block) -> List<[Value; 3]> {
  halves = block.halves()
  if halves.is_empty() { [block.middle()] } else { halves.flat_map(half => singles(half)) }
}

test "halving reaches each of a block's combinations once" {
  derivatives = entry(:tv, each(0.5, 9), 9, 0.5).dial
  block = Block { parts: [entry(:kp, 0.1, 2, 0.1).dial, entry(:tn, 990, 999, 1).dial, derivatives] }
  var all = singles(block).map(values => (values[0], values[1], values[2])).sorted()
  count = 20 * 10 * (derivatives.last_position() + 1)
  expect all.size == count
  all.dedup()
  expect all.size == count
  expect all.first() == (0.1, 990, derivatives.lowest) and all.last() == (2, 999, 9)
}

test "the finest steps at the top of a range can be halved too" {
  finest = entry(:kp, 999_999_999.999998, 1_000_000_000, 0.000001).dial
  expect singles(Block { parts: [finest, finest, entry(:tv, 0, 0, 1).dial] }).size == 9
}
