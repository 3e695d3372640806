import random
import ../disturbance { Allowed, Load }
import ../machine { Disturbance }
import ../testing/samples { condition, machine_from, pi_machine, settings_from }
import ../testing/sheets { Convention, Sheet }

test "settings fail a trial just if the final check refuses them" (
  convention: Convention,
  seed: u64,
) {
  var rng = random.new(seed)
  sheet = Sheet.draw(edit rng, convention)
  var machine = machine_from(sheet)
  machine.disturbance = Disturbance {
    load: Load { step: 1.0, tolerance: 1.0 },
    limits: [Allowed { figure: :swing_back, value: 2.0 }],
  }

  var trials = Trials(machine)
  for _ in 0..5 {
    settings = settings_from(sheet, sheet.draw_values(edit rng))
    is_approved = verdict.approve(machine, settings) is not none
    expect (trials.any_failed(settings) is none) == is_approved
    expect (trials.worst_failed(settings) is none) == is_approved
    expect trials.passes(settings) == is_approved
  }
}

test "a condition far down the list is tried once it has failed the final check" {
  machine = pi_machine(
    List.filled_by(20, at => condition("{at}", if at == 15 { 9.0 } else { 1.0 }, [10.0], 1.0))
  )

  settings = Settings { proportional: 2, integral: 10 }
  var trials = Trials(machine)
  expect trials.any_failed(settings) is none
  expect not trials.passes(settings)
  expect trials.any_failed(settings) == :margins(15)
}

test "a noise gain that's exactly at its limit passes" {
  var machine = pi_machine([condition("a", 1.0, [10.0], 1.0)])
  machine.max_noise_gain = 2.0 - 1e-15
  var trials = Trials(machine)
  expect trials.passes(Settings { proportional: 2, integral: 10 })
  expect trials.any_failed(Settings { proportional: 2.1, integral: 10 }) == :noise
}
