// Generated machines for the search's tests, and ways to tighten a machine around known settings.
import ../controller { Controller, Derivative, Entry, Form, Settings, Symbol }
import ../disturbance { Allowed, Figure, Load }
import ../machine { Condition, Disturbance, Machine }
import ../margins { Required }
import ../number { Number }
import ../testing/model { Drawn, sampled_count, sampled_margins, spread }
import ../testing/samples { condition, entry, pi_machine }

// A generated machine, whose second condition is the first with another gain and dead time.
pub data DrawnMachine {
  drawn: Drawn,
  changes: [u8; 2],
  noise: u8,
  form: Form,
  is_band: Bool,
  has_fixed_filter: Bool,
  margins: MarginSet,
}

pub type MarginSet = all_three | sensitivity | gain_and_phase

// Each dial has this many steps.
pub fn DrawnMachine.with_steps(self, steps: Int) -> Machine {
  first = @drawn.process()
  gain = first.gain * spread(@changes[0], 0.5, 2.0)
  dead_time = first.dead_time * spread(@changes[1], 0.5, 2.0)
  var machine = pi_machine([
    Condition { name: "first", process: first },
    condition("second", gain, first.lags, dead_time),
  ])

  machine.max_noise_gain = spread(@noise, 2.0, 100.0)
  match @margins {
    :all_three => {}
    :sensitivity => machine.margins = [Required { margin: :sensitivity, value: 1.4 }]
    :gain_and_phase => machine.margins.truncate(2)
  }

  is_parallel = @form is :parallel
  pace = @drawn.pace.factor
  top_rate = Number.from_ratio(300_000, pace.units, :down) else panic("it's at most 30")
  derivative = Derivative {
    entry: stepped(if is_parallel { :kd } else { :tv }, 0, pace * 12, steps),
    filter: if @has_fixed_filter { :seconds(0.5 * F64(pace)) } else { :ratio(8.0) },
  }

  machine.controller = Controller {
    form: @form,
    proportional: if @is_band { stepped(:xp, 1, 600, steps) } else { stepped(:kp, 1, 3, steps) },
    integral: if is_parallel {
      stepped(:ki, 1, top_rate, steps)
    } else {
      stepped(:tn, 1, pace * 60, steps)
    },
    derivative: if @drawn.has_derivative { derivative } else { none },
    span: none,
  }

  machine
}

fn stepped(symbol: Symbol, first: Int, highest: Number, steps: Int) -> Entry {
  step = highest.div(steps, :down)
  entry(symbol, step * first, highest, step)
}

// Requires just less than what these settings achieve, so that few others pass.
pub fn fitted_to(take machine: Machine, settings: Settings) -> Machine? {
  transfer = machine.controller.transfer(settings)
  if machine.conditions.any(each => sampled_count(transfer, each.process) != 0) { return none }
  sampled = machine.conditions.map(each => sampled_margins(transfer, each.process))
  machine.max_noise_gain = transfer.noise_gain() * 1.001
  for edit required in machine.margins {
    required.value = match required.margin {
      :gain => (try sampled.map(each => min(each.gain_margin, 100.0)).min()).pow(0.999)
      :phase => (try sampled.map(each => each.phase_margin).min()) * 0.999
      :sensitivity => (try sampled.map(each => each.sensitivity).max()) * 1.001
    }
  }

  machine
}

// Which limits are stated, in the order of the figures, and how tight the tolerance is.
pub data DrawnLimits { stated: [Bool; 3], tightness: u8 }

// Allows just more than these settings' figures, so that weaker and stronger ones both tend to
// fail.
pub fn limited_to(take machine: Machine, settings: Settings, drawn: DrawnLimits) -> Machine? {
  transfer = machine.controller.transfer(settings)
  circuits = machine.conditions.map(each => each.under(transfer))
  first = try disturbance.measure(circuits[0], Load { step: 1.0, tolerance: 1.0 })
  load = Load { step: 1.0, tolerance: first.peak_deviation * spread(drawn.tightness, 0.005, 0.9) }
  all = circuits.filter_map(circuit => disturbance.measure(circuit, load))
  var limits = List<Allowed>()
  for at, figure in Figure.all {
    if drawn.stated[at] or not drawn.stated.has(true) {
      limits.push(Allowed { figure, value: 1.001 * (try all.map(each => each.of(figure)).max()) })
    }
  }

  machine.disturbance = Disturbance { load, limits }
  machine
}
