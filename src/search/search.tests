// Compares the search with its rivals, on generated machines. known_machines.tests has fixed ones.
import random
import ../disturbance { Allowed, Figure, Load }
import ../machine { Disturbance }
import ../testing/model { sampled_count, sampled_margins }
import ../testing/samples { machine_from, settings_from }
import ../testing/sheets { Convention, Sheet, Unit }
import ./drawn_machines { DrawnLimits, DrawnMachine, fitted_to, limited_to }
import ./rivals

// NOTES.md lets the search ignore an improvement of 0.01%, and a derivative has to add as much.
const unnoticed = 1.0002

pub fn strength_found(machine: Machine) -> F64 {
  approved = strongest(machine) else return 0.0
  machine.controller.transfer(approved.settings).i
}

fn expect_none_stronger(machine: Machine) {
  expect rivals.first_passing_above(machine, strength_found(machine) * unnoticed) is none
}

test "on short dials, trying every setting finds nothing stronger" (drawn: DrawnMachine) {
  set_time_limit(120s)
  expect_none_stronger(drawn.with_steps(12))
}

test "on long dials, the answer is safe by the model and can't be beaten" (drawn: DrawnMachine) {
  set_time_limit(120s)
  machine = drawn.with_steps(3000)
  approved = strongest(machine) else {
    expect verdict.approve(machine, machine.controller.weakest()) is none
    return
  }

  transfer = machine.controller.transfer(approved.settings)
  expect rivals.strength_by_chance(machine, approved.settings, 3000) < transfer.i * unnoticed

  for each in machine.conditions {
    expect sampled_count(transfer, each.process) == 0
    sampled = sampled_margins(transfer, each.process)
    for required in machine.margins {
      // The tolerances are for the model's own error.
      expect match required.margin {
        :gain => sampled.gain_margin > required.value - 1e-6
        :phase => sampled.phase_margin > required.value - 1e-6
        :sensitivity => sampled.sensitivity <= required.value
      }
    }
  }
}

test "in any convention, a search from elsewhere doesn't beat the answer" (
  convention: Convention,
  seed: u64,
) {
  set_time_limit(120s)
  var rng = random.new(seed)
  machine = machine_from(Sheet.draw(edit rng, convention))
  start = rivals.best_of_scattered(machine, edit rng) else return
  expect rivals.strength_by_chance(machine, start, 3000) < strength_found(machine) * unnoticed
}

test "settings that are known to pass don't beat the answer, however few others do" (
  convention: Convention,
  seed: u64,
  is_weakest_integral: Bool,
) {
  set_time_limit(120s)
  var rng = random.new(seed)
  var sheet = Sheet.draw(edit rng, convention)
  values = sheet.draw_values(edit rng)
  for edit product in sheet.products { product.gain = product.gain.abs() }  // As the model needs.
  if is_weakest_integral {
    edit knob = sheet.knobs[1]
    if knob.is_inverse() { knob.to = values[1] } else { knob.from = values[1] }
  }

  known = settings_from(sheet, values)
  machine = fitted_to(machine_from(sheet), known) else return
  expect verdict.approve(machine, known) is not none
  expect machine.controller.transfer(known).i < strength_found(machine) * unnoticed
}

test "the derivative stays off if the strongest integral action in range passes without it" (
  convention: Convention,
  seed: u64,
) {
  set_time_limit(120s)
  var rng = random.new(seed)
  var sheet = Sheet.draw(edit rng, Convention { ..convention, derivative_unit: Unit.s })
  sheet.knobs[2].from = 0
  var values = sheet.draw_values(edit rng)
  values[2] = 0

  // Both ranges end at these values, and have the finest steps.
  for at in 0..2 {
    edit knob = sheet.knobs[at]
    knob.step = 1
    if knob.is_inverse() { knob.from = values[at] } else { knob.to = values[at] }
  }

  machine = machine_from(sheet)
  known = settings_from(sheet, values)
  if verdict.approve(machine, known) is not none {
    expect strongest(machine)?.settings.derivative == 0
  }
}

test "with limits on short dials, trying every setting finds nothing stronger" (
  drawn: DrawnMachine,
  limits: DrawnLimits,
  seed: u64,
) {
  set_time_limit(120s)
  var rng = random.new(seed)
  free = drawn.with_steps(12)
  known = rivals.passing_settings(free, edit rng) else return
  expect_none_stronger(limited_to(free, known, limits) else panic("the response dies away"))
}

test "with limits on long dials, known settings and a search from them don't win" (
  convention: Convention,
  limits: DrawnLimits,
  seed: u64,
) {
  set_time_limit(300s)
  var rng = random.new(seed)
  var sheet = Sheet.draw(edit rng, convention)
  sheet.products.truncate(2)
  free = machine_from(sheet)
  known = rivals.passing_settings(free, edit rng) else return
  machine = limited_to(free, known, limits) else panic("the response dies away")
  expect verdict.approve(machine, known) is not none
  expect rivals.strength_by_chance(machine, known, 1000) < strength_found(machine) * unnoticed
}

test "with a limit near the best that the loop can do, nothing that passes beats the answer" (
  convention: Convention,
  figure: Figure,
  seed: u64,
) {
  set_time_limit(300s)
  var rng = random.new(seed)
  var sheet = Sheet.draw(edit rng, convention)
  sheet.products.truncate(2)
  for edit knob in sheet.knobs { knob.step = max(knob.step / 10.pow(rng.below(3)), 1) }
  var machine = machine_from(sheet)
  start = rivals.passing_settings(machine, edit rng) else return
  tolerance = machine.conditions[0].process.gain.abs() * 0.3 * 0.003.pow(rng.float())
  load = Load { step: 1.0, tolerance }
  (known, least) = rivals.calmest(machine, start, load, figure)
  limit = Allowed { figure, value: least * (1.0 + 0.1 * 0.001.pow(rng.float())) }
  machine.disturbance = Disturbance { load, limits: [limit] }
  expect verdict.approve(machine, known) is not none
  expect rivals.strength_by_chance(machine, known, 1000) < strength_found(machine) * unnoticed
}
