// Two measures of the reach that a block's derivative really has. Over most of a long dial it
// hardly changes the loop, and halving that part would only multiply the blocks.
import ../controller { Controller, Settings }
import ../frequency_response { Loop, Process }
import ./blocks { Block, middle_of, reach_of, samples_of }
import ./symptom { Course }

// The frequencies start at this share of the lowest at which the loop does more than integrate. A
// derivative's effect changes slowly with the frequency, so they can be a large factor apart.
const first_frequency_share = 0.1
const frequency_factor = 3.0

// They end where the gain stays below this share of the least that bears on a margin. The gain of a
// pure dead time never falls, so their count has a limit too.
const faint_gain_share = 0.01
const max_frequencies = 60

// The change from end to end counts this many times. A part that's left whole gets only three
// samples, so it mustn't hide a rise and fall.
const safety_factor = 2.0

// This comes before any trial. It compares the frequency responses at the part's two ends, wherever
// the loop's gain comes near to `least_gain`.
internal fn predicted(
  block: Block,
  controller: Controller,
  process: Process,
  least_gain: F64,
) -> F64 {
  part = block.derivative
  if part.lowest == part.highest { return 0.0 }
  (proportional, integral) = (middle_of(block.proportional), middle_of(block.integral))
  least = controller.transfer(Settings { proportional, integral, derivative: part.lowest })
  most = controller.transfer(Settings { proportional, integral, derivative: part.highest })
  (low, high) = (Loop { controller: least, process }, Loop { controller: most, process })

  slowest = min(least.i * process.gain.abs(), 1.0 / (process.dead_time + process.lags.sum()))
  var omega = first_frequency_share * slowest, reach = 0.0
  for _ in 0..max_frequencies {
    (a, b) = (low.sample(omega), high.sample(omega))

    // A filter's move counts in full, even where the derivative's own cancels it at the ends.
    shift = (omega * most.filter).atan() - (omega * least.filter).atan()
    change = safety_factor * max((a.gain() / b.gain()).ln().hypot(a.phase() - b.phase()), shift)
    reach = max(reach, change * min(max(a.gain(), b.gain()) / least_gain, 1.0))
    gain_left = max(low.max_gain_above(omega), high.max_gain_above(omega))
    if reach > reach_of(part) or gain_left < faint_gain_share * least_gain { break }
    omega *= frequency_factor
  }

  reach
}

fn span_of(values: [F64]) -> F64 {
  (values.max() else panic("there's a sample")) - (values.min() else panic("there's a sample"))
}

// This comes after the block's trials. It compares how much the derivative changes each course with
// how much the other two parts do.
internal fn observed(block: Block, courses: [Course]) -> F64 {
  count = samples_of(block.derivative).size
  others = reach_of(block.proportional) + reach_of(block.integral)
  reaches = courses.flat_map(course => {
    // The samples in a line differ only in their derivative.
    across = span_of(course.chunks(count).map(line => line[0]))
    course.chunks(count).map(line => {
      if across > 0.0 { others * span_of(line) / across } else { F64.infinity() }
    })
  })

  reaches.max() else F64.infinity()
}
