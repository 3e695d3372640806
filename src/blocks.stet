// Blocks of settings, for a search that rules out many at a time and halves the rest.
import ./controller { Controller, Settings, Terms, Transfer }
import ./dial { Dial, Value }
import ./response { Loop, Process }

// The gain of a pure dead time never falls, so its frequencies have to end somewhere.
const max_frequencies = 60

// Every combination of these parts of the proportional, integral and derivative dials. A part may
// hold 0 only by itself.
pub data Block {
  parts: [Dial; 3],
  derivative_effect: F64 = F64.infinity(),  // If it's been measured, it caps that part's reach.
}

// How far the logarithm of a part's value can be from that of its center.
fn reach_of(part: Dial) -> F64 {
  if part.lowest == part.highest { 0.0 } else { (F64(part.highest) / F64(part.lowest)).ln() / 2.0 }
}

// The last value of a part's lower half, by ratio.
fn middle_of(part: Dial) -> Value {
  position = ((F64(part.lowest) * F64(part.highest)).sqrt() - F64(part.lowest)) / F64(part.step)
  part.value_at(position.floor().to_int_clamped(0, max(part.last_position() - 1, 0)))
}

// About how far the response with any of its settings is from the center's, as a share of the gain
// or in radians of phase.
pub fn Block.reach(self) -> F64 { @reaches().sum() }

fn Block.reaches(self) -> [F64; 3] {
  [reach_of(@parts[0]), reach_of(@parts[1]), min(reach_of(@parts[2]), @derivative_effect)]
}

pub fn Block.middle(self) -> [Value; 3] {
  [middle_of(@parts[0]), middle_of(@parts[1]), middle_of(@parts[2])]
}

// The reach that the derivative's part really has, at the frequencies where the loop's gain comes
// near to `least_gain`. Over most of a long dial, the derivative hardly changes the response.
pub fn Block.effect_on(self, controller: Controller, process: Process, least_gain: F64) -> F64 {
  ([proportional, integral, _], part) = (@middle(), @parts[2])
  if part.lowest == part.highest { return 0.0 }
  least = controller.transfer(Settings { proportional, integral, derivative: part.lowest })
  most = controller.transfer(Settings { proportional, integral, derivative: part.highest })
  (low, high) = (Loop { controller: least, process }, Loop { controller: most, process })

  var omega =
    0.1 * min(least.i * process.gain.abs(), 1.0 / (process.dead_time + process.lags.sum()))
  var effect = 0.0
  for _ in 0..max_frequencies {
    (a, b) = (low.sample(omega), high.sample(omega))
    change = (a.gain() / b.gain()).ln().hypot(a.phase() - b.phase()) / 2.0
    effect = max(effect, change * min(max(a.gain(), b.gain()) / least_gain, 1.0))
    gain_left = max(low.max_gain_above(omega), high.max_gain_above(omega))
    if effect > reach_of(part) or gain_left < 0.01 * least_gain { break }
    omega *= 3.0
  }

  effect
}

// It needn't be on the dials' steps.
pub fn Block.center(self, controller: Controller) -> Transfer {
  [p, i, d] = @parts
  low = controller.terms(Settings {
    proportional: p.lowest,
    integral: i.lowest,
    derivative: d.lowest,
  })

  high = controller.terms(Settings {
    proportional: p.highest,
    integral: i.highest,
    derivative: d.highest,
  })

  controller.transfer_of(Terms {
    gain: (low.gain * high.gain).sqrt(),
    rate: (low.rate * high.rate).sqrt(),
    time: (low.time * high.time).sqrt(),
  })
}

fn ends_of(part: Dial) -> List<Value> {
  if part.lowest == part.highest { [part.lowest] } else { [part.lowest, part.highest] }
}

// They include the block's strongest and its quietest settings.
pub fn Block.corners(self, controller: Controller) -> List<Transfer> {
  var corners = List<Transfer>()
  for proportional in ends_of(@parts[0]) {
    for integral in ends_of(@parts[1]) {
      for derivative in ends_of(@parts[2]) {
        corners.push(controller.transfer(Settings { proportional, integral, derivative }))
      }
    }
  }

  corners
}

// Cuts the part with the longest reach. A block of just one combination has no halves.
pub fn Block.halves(self) -> List<Block> {
  at = @reaches().find_max_by(reach => reach) else panic("there are three parts")
  part = @parts[at]
  if part.lowest == part.highest { return [] }
  middle = middle_of(part)
  [(part.lowest, middle), (middle + part.step, part.highest)].map(((from, to)) => {
    var parts = @parts
    parts[at] = Dial.between(from, to, part.step) else panic("both ends are on the dial")
    Block { parts }
  })
}
