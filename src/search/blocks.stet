// Blocks of settings, for a search that rules out many at a time and halves the rest.
import ../controller { Action, Controller, Settings, Transfer }
import ../dial { Dial, Value }
import ../frequency_response { Loop, Process }

// The gain of a pure dead time never falls, so its frequencies have to end somewhere.
const max_frequencies = 60

// Every combination of these parts of the proportional, integral and derivative dials. A part may
// hold 0 only by itself.
internal data Block {
  proportional: Dial,
  integral: Dial,
  derivative: Dial,
  derivative_effect: F64 = F64.infinity(),  // If it's been measured, it caps that part's reach.
}

fn Block.part(self, action: Action) -> edit Dial {
  match action {
    :proportional => @proportional
    :integral => @integral
    :derivative => @derivative
  }
}

// How far the logarithm of a part's value can be from that of its center.
fn reach_of(part: Dial) -> F64 {
  if part.lowest == part.highest { 0.0 } else { (F64(part.highest) / F64(part.lowest)).ln() / 2.0 }
}

// The value in a part's middle, by ratio. It's never an end, unless there's nothing between them.
fn middle_of(part: Dial) -> Value {
  if part.last_position() < 2 { return part.lowest }
  position = ((F64(part.lowest) * F64(part.highest)).sqrt() - F64(part.lowest)) / F64(part.step)
  part.value_at(position.round().to_int_clamped(1, part.last_position() - 1))
}

// About how far any one setting moves the frequency response from the center's, as a share of the
// gain or in radians of phase.
internal fn Block.reach(self) -> F64 { @reaches().max() else panic("there are three parts") }

fn Block.reaches(self) -> [F64; 3] {
  [reach_of(@proportional), reach_of(@integral), min(reach_of(@derivative), @derivative_effect)]
}

// The reach that the derivative's part really has, at the frequencies where the loop's gain comes
// near to `least_gain`. Over most of a long dial, the derivative hardly changes the response.
internal fn Block.effect_on(
  self,
  controller: Controller,
  process: Process,
  least_gain: F64,
) -> F64 {
  (proportional, integral, part) = (middle_of(@proportional), middle_of(@integral), @derivative)
  if part.lowest == part.highest { return 0.0 }
  least = controller.transfer(Settings { proportional, integral, derivative: part.lowest })
  most = controller.transfer(Settings { proportional, integral, derivative: part.highest })
  (low, high) = (Loop { controller: least, process }, Loop { controller: most, process })

  var omega =
    0.1 * min(least.i * process.gain.abs(), 1.0 / (process.dead_time + process.lags.sum()))
  var effect = 0.0
  for _ in 0..max_frequencies {
    (a, b) = (low.sample(omega), high.sample(omega))

    // It's taken as four times as far as from the center to an end, and a filter's move counts in
    // full. A part that's left whole gets only three samples, so it mustn't hide a rise and fall.
    shift = (omega * most.filter).atan() - (omega * least.filter).atan()
    change = 2.0 * max((a.gain() / b.gain()).ln().hypot(a.phase() - b.phase()), shift)
    effect = max(effect, change * min(max(a.gain(), b.gain()) / least_gain, 1.0))
    gain_left = max(low.max_gain_above(omega), high.max_gain_above(omega))
    if effect > reach_of(part) or gain_left < 0.01 * least_gain { break }
    omega *= 3.0
  }

  effect
}

// A part's ends and its middle, or all of its values if it has no more than three.
fn samples_of(part: Dial) -> List<Value> {
  if part.last_position() < 2 {
    ends_of(part)
  } else {
    [part.lowest, middle_of(part), part.highest]
  }
}

fn has_gaps(part: Dial) -> Bool { part.last_position() > 2 }

fn Block.combinations(self, values_of: fn(Dial) -> List<Value>) -> List<Settings> {
  var all = List<Settings>()
  (integrals, derivatives) = (values_of(@integral), values_of(@derivative))
  for proportional in values_of(@proportional) {
    for integral in integrals {
      for derivative in derivatives { all.push(Settings { proportional, integral, derivative }) }
    }
  }

  all
}

internal fn Block.samples(self) -> List<Settings> { @combinations(samples_of) }

// The settings that are nearest to the samples' mean by ratio, with weights that add up to 1.
internal fn Block.mixed(self, weights: [F64]) -> Settings {
  samples = @samples()
  var mixed = samples[0]
  for action in Action.all {
    var mean = 1.0
    for at, weight in weights { mean *= F64(samples[at].of(action)).pow(weight) }
    mixed.of(action) = nearest_to(mean, @part(action))
  }

  mixed
}

fn nearest_to(wanted: F64, part: Dial) -> Value {
  position = (wanted - F64(part.lowest)) / F64(part.step)
  part.value_at(position.round().to_int_clamped(0, part.last_position()))
}

// Takes a smooth quantity's value at each sample, and lowers it by several times as much as the
// quantity bends there. Then straight lines between the samples stay below it all over the block.
internal fn Block.lowered(self, values: [F64]) -> List<F64> {
  var lowered = copy values, stride = 1
  reaches = @reaches()
  for k, action in reverse Action.all {
    part = @part(action)
    if has_gaps(part) {
      share = (F64(middle_of(part)) / F64(part.lowest)).ln() / (2.0 * reach_of(part))
      for at in 0..values.size {
        first = at - at / stride % 3 * stride
        rise = values[first + 2 * stride] - values[first]
        bend = values[first + stride] - values[first] - share * rise

        // A sag counts twice, since it may be a kink near one end. Three samples don't show a bend
        // that goes both ways, which grows quickly with the reach.
        lowered[at] -= max(bend, -2.0 * bend) + reaches[k].powi(2) * rise.abs()
      }
    }

    stride *= min(part.last_position() + 1, 3)
  }

  lowered
}

fn span_of(values: [F64]) -> F64 {
  (values.max() else panic("there's a sample")) - (values.min() else panic("there's a sample"))
}

// The reach that the derivative's part has, by how it changes these quantities from sample to
// sample against how the other two parts do.
internal fn Block.effect_in(self, courses: [List<F64>]) -> F64 {
  (count, others) = (samples_of(@derivative).size, reach_of(@proportional) + reach_of(@integral))
  effects = courses.flat_map(course => {
    across = span_of(course.chunks(count).map(line => line[0]))
    course.chunks(count).map(line => {
      if across > 0.0 { others * span_of(line) / across } else { F64.infinity() }
    })
  })

  effects.max() else F64.infinity()
}

fn ends_of(part: Dial) -> List<Value> {
  if part.lowest == part.highest { [part.lowest] } else { [part.lowest, part.highest] }
}

// They include the block's strongest and its quietest settings.
internal fn Block.corners(self, controller: Controller) -> List<Transfer> {
  @combinations(ends_of).map(settings => controller.transfer(settings))
}

// Cuts the part with the longest reach. The halves of a long part share its middle, and so many of
// their samples. A block that's all samples has no halves.
internal fn Block.halves(self) -> List<Block> {
  if not Action.all.any(action => has_gaps(@part(action))) { return [] }
  reaches = @reaches()
  longest = Action.all.max_by(action => (reaches[Int(action)], @part(action).last_position()))
    else panic("there are three parts")
  part = @part(longest)
  middle = middle_of(part)
  next = if has_gaps(part) { middle } else { middle + part.step }
  [(part.lowest, middle), (next, part.highest)].map(((from, to)) => {
    var half = Block { ..self, derivative_effect: F64.infinity() }
    half.part(longest) = Dial.between(from, to, part.step) else panic("both ends are on the dial")
    half
  })
}
