// Slow and simple searches for the tests to compare with. They know nothing of blocks or symptoms,
// and ask the final check about each of the settings that they try.
import random
import ../controller { Settings }
import ../dial { Dial, Value }
import ../disturbance { Figure, Load }
import ../machine { Machine }
import ../number { Number }
import ../testing/samples { entry }
import ../verdict

fn derivative_dial(machine: Machine) -> Dial {
  if machine.controller.derivative is some(derivative) {
    derivative.entry.dial
  } else {
    entry(:tv, 0, 0, 1).dial
  }
}

fn passes_above(machine: Machine, settings: Settings, strength: F64) -> Bool {
  machine.controller.transfer(settings).i > strength
    and verdict.approve(machine, settings) is not none
}

fn values_of(dial: Dial) -> List<Value> {
  List.filled_by(dial.last_position() + 1, at => dial.value_at(at))
}

// Tries every setting, and returns the first that passes with more than this strength.
pub fn first_passing_above(machine: Machine, strength: F64) -> Settings? {
  for proportional in values_of(machine.controller.proportional.dial) {
    for integral in values_of(machine.controller.integral.dial) {
      for derivative in values_of(derivative_dial(machine)) {
        settings = Settings { proportional, integral, derivative }
        if passes_above(machine, settings, strength) { return settings }
      }
    }
  }

  none
}

fn jiggled(dial: Dial, value: Number, width: F64, edit rng: random.Rng) -> Value {
  wanted = (F64(value) + F64(dial.step)) * (width * (2.0 * rng.float() - 1.0)).exp()
  dial.value_at(
    ((wanted - F64(dial.lowest)) / F64(dial.step) - 0.5).to_int_clamped(0, dial.last_position())
  )
}

fn jumped(machine: Machine, from: Settings, edit rng: random.Rng) -> Settings {
  width = 4.0 * 0.001.pow(rng.float())
  Settings {
    proportional: jiggled(machine.controller.proportional.dial, from.proportional, width, edit rng),
    integral: jiggled(machine.controller.integral.dial, from.integral, width, edit rng),
    derivative: jiggled(derivative_dial(machine), from.derivative, width, edit rng),
  }
}

// A second search of another kind, which goes on from the answer by random jumps of all sizes.
pub fn strength_by_chance(machine: Machine, start: Settings, tries: Size) -> F64 {
  var best = start, rng = random.new(1)
  for _ in 0..tries {
    settings = jumped(machine, best, edit rng)
    if passes_above(machine, settings, machine.controller.transfer(best).i) { best = settings }
  }

  machine.controller.transfer(best).i
}

// Goes by random jumps to settings that keep the margins with the least of this figure.
pub fn calmest(machine: Machine, start: Settings, load: Load, figure: Figure) -> (Settings, F64) {
  var best = start, least = F64.infinity(), tried = start, rng = random.new(1)
  for _ in 0..500 {
    if verdict.approve(machine, tried) is not none {
      transfer = machine.controller.transfer(tried)
      values = machine.conditions.map(each => {
        disturbance.measure(each.under(transfer), load)?.of(figure) else F64.infinity()
      })

      if values.max() is some(worst) and worst < least { (best, least) = (tried, worst) }
    }

    tried = jumped(machine, best, edit rng)
  }

  (best, least)
}

// Values from all over a dial, evenly spaced in half of the draws and by ratio in the others.
fn anywhere(dial: Dial, edit rng: random.Rng) -> Value {
  count = F64(dial.last_position() + 1)
  position = if rng.chance(0.5) {
    count * rng.float()
  } else {
    (count + 1.0).pow(rng.float()) - 1.0
  }

  dial.value_at(position.floor().to_int_clamped(0, dial.last_position()))
}

fn scattered(machine: Machine, edit rng: random.Rng) -> Settings {
  Settings {
    proportional: anywhere(machine.controller.proportional.dial, edit rng),
    integral: anywhere(machine.controller.integral.dial, edit rng),
    derivative: anywhere(derivative_dial(machine), edit rng),
  }
}

// The strongest that passes of many settings that owe nothing to the search's answer.
pub fn best_of_scattered(machine: Machine, edit rng: random.Rng) -> Settings? {
  var best: Settings? = none, strength = 0.0
  for _ in 0..3000 {
    settings = scattered(machine, edit rng)
    if passes_above(machine, settings, strength) {
      best = settings
      strength = machine.controller.transfer(settings).i
    }
  }

  best
}

pub fn passing_settings(machine: Machine, edit rng: random.Rng) -> Settings? {
  for _ in 0..100 {
    settings = scattered(machine, edit rng)
    if verdict.approve(machine, settings) is not none { return settings }
  }

  none
}
