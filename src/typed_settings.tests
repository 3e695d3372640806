import ./dial { Step }
import ./testing/samples { condition, entry, pi_machine }

test "a setting is read as it's printed, and never as less with its thousands marked" (
  steps: u32,
  thousands: u8,
  mark: Mark,
) {
  step = Step(Number.units(10.pow(each(0..=6))))
  var machine = pi_machine([condition("a", 1.0, [1.0], 1.0)])
  machine.mark = mark
  machine.controller.integral = entry(:tn, step, number.largest, step)
  dial = machine.controller.integral.dial

  value = step * (1 + Int(steps) % 1_000_000)
  expect parse(machine, ["1", dial.show(value, mark)]).integral == value

  // In Germany this is a whole number. It may mean something else only if a report prints that so.
  word = "{1 + Int(thousands)}.{(Int(steps) % 1000).zero_pad(3)}"
  settings = parse(machine, ["1", word]) catch refusal {
    expect refusal.message.contains("could mean thousands")
    return
  }

  expect dial.show(settings.integral, mark) == word
}
