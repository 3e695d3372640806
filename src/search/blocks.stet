// Blocks of settings, for a search that rules out many at a time and halves the rest.
import ../controller { Action, Controller, Settings, Transfer }
import ../dial { Dial, Value }

// Every combination of these parts of the proportional, integral and derivative dials. A part may
// hold 0 only by itself.
internal data Block { proportional: Dial, integral: Dial, derivative: Dial }

internal fn Block.part(self, action: Action) -> edit Dial {
  match action {
    :proportional => @proportional
    :integral => @integral
    :derivative => @derivative
  }
}

// The value in a part's middle, by ratio. It's never an end, unless there's nothing between them.
internal fn middle_of(part: Dial) -> Value {
  if part.last_position() < 2 { return part.lowest }
  position = ((F64(part.lowest) * F64(part.highest)).sqrt() - F64(part.lowest)) / F64(part.step)
  part.value_at(position.round().to_int_clamped(1, part.last_position() - 1))
}

// A part's ends and its middle, or all of its values if it has no more than three.
internal fn samples_of(part: Dial) -> List<Value> {
  if part.last_position() < 2 {
    ends_of(part)
  } else {
    [part.lowest, middle_of(part), part.highest]
  }
}

internal fn has_unsampled_values(part: Dial) -> Bool { part.last_position() > 2 }

internal fn Block.is_all_samples(self) -> Bool {
  not Action.all.any(action => has_unsampled_values(@part(action)))
}

fn Block.combinations(self, values_of: fn(Dial) -> List<Value>) -> List<Settings> {
  var all = List<Settings>()
  (integrals, derivatives) = (values_of(@integral), values_of(@derivative))
  for proportional in values_of(@proportional) {
    for integral in integrals {
      for derivative in derivatives { all.push(Settings { proportional, integral, derivative }) }
    }
  }

  all
}

// The derivative changes fastest from one to the next, and the proportional setting slowest.
internal fn Block.samples(self) -> List<Settings> { @combinations(samples_of) }

// The settings that are nearest to the samples' mean by ratio, with weights that add up to 1.
internal fn Block.mixed(self, weights: [F64]) -> Settings {
  samples = @samples()
  var mixed = samples[0]
  for action in Action.all {
    var mean = 1.0
    for at, weight in weights { mean *= F64(samples[at].of(action)).pow(weight) }
    mixed.of(action) = nearest_to(mean, @part(action))
  }

  mixed
}

fn nearest_to(wanted: F64, part: Dial) -> Value {
  position = (wanted - F64(part.lowest)) / F64(part.step)
  part.value_at(position.round().to_int_clamped(0, part.last_position()))
}

fn ends_of(part: Dial) -> List<Value> {
  if part.lowest == part.highest { [part.lowest] } else { [part.lowest, part.highest] }
}

// They include the block's strongest and its quietest settings.
internal fn Block.corners(self, controller: Controller) -> List<Transfer> {
  @combinations(ends_of).map(settings => controller.transfer(settings))
}

// How far the logarithm of a part's value can be from that of its center.
internal fn reach_of(part: Dial) -> F64 {
  if part.lowest == part.highest { 0.0 } else { (F64(part.highest) / F64(part.lowest)).ln() / 2.0 }
}

// About how far each of a block's parts moves the frequency response from the center's, as a share
// of the gain or in radians of phase.
internal data Reaches { proportional: F64, integral: F64, derivative: F64 }

// Going by the dials alone. The derivative's often turns out to be shorter.
internal fn Block.reaches(self) -> Reaches {
  Reaches {
    proportional: reach_of(@proportional),
    integral: reach_of(@integral),
    derivative: reach_of(@derivative),
  }
}

internal fn Reaches.of(self, action: Action) -> F64 {
  match action {
    :proportional => @proportional
    :integral => @integral
    :derivative => @derivative
  }
}

// This is the reach of the block as a whole.
internal fn Reaches.longest(self) -> F64 { max(max(@proportional, @integral), @derivative) }

internal fn Reaches.with_derivative_at_most(self, reach: F64) -> Reaches {
  Reaches { ..self, derivative: min(@derivative, reach) }
}

// Cuts the part with the longest reach. The halves of a long part share its middle, and so many of
// their samples. A block that's all samples has no halves.
internal fn Block.halves(self, reaches: Reaches) -> List<Block> {
  if @is_all_samples() { return [] }
  longest = Action.all.max_by(action => (reaches.of(action), @part(action).last_position()))
    else panic("there are three parts")
  part = @part(longest)
  middle = middle_of(part)
  next = if has_unsampled_values(part) { middle } else { middle + part.step }
  [(part.lowest, middle), (next, part.highest)].map(((from, to)) => {
    var half = self
    half.part(longest) = Dial.between(from, to, part.step) else panic("both ends are on the dial")
    half
  })
}
