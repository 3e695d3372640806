// Searches the controller's entry steps for the strongest integral action. All of this folder only
// proposes settings to the final check. So a mistake here can miss good ones, but can't pass bad
// ones.
//
// These are its terms, each with the modules that work it out:
// - A *block* is every combination of a part of each dial. Its *samples* combine each part's ends
//   and middle, so there are up to 27 (blocks).
// - Its *reach* says how far its settings move the loop from where its center has it, and so how
//   much can hide between the samples (blocks, derivative_reach).
// - A *trial* holds settings against the noise limit, one condition's margins, or the limits on one
//   condition's load step (trials).
// - It finds *symptoms*, such as a crest of the response. Each has an *excess*, which is above 0 if
//   it fails, and changes smoothly with the settings (symptom, margin_symptoms, load_symptoms).
// - A *course* is one symptom's excess at each of a block's samples (symptom).
// - A *floor* is a course that's lowered, by its bends and the block's reach, to lie below the
//   symptom between the samples too (floors).
//
// The search starts with all the settings in one block, and takes the strongest blocks first. One
// with a long reach is just halved. In any other, samples that pass raise the best so far, and
// those that fail give courses, and so floors. Being no stronger than the best is one more floor.
// If the floors together leave no gap, the block is dropped. Otherwise the likeliest settings in
// the gap are tried, and it's halved. So the search closes in on settings that pass however few
// they are, and whether their neighbors fail by being too strong or too weak.
import ../controller { Settings }
import ../dial { Dial, Value }
import ../machine { Machine }
import ../verdict { Approved }
import ./blocks { Block, Reaches }
import ./derivative_reach
import ./floors { Floor }
import ./symptom { Course }
import ./trials { Trial, Trials }

// The search may ignore an improvement by less than this share.
const resolution = 1e-4

// It starts with a far smaller share, and doubles that after every so many small blocks. So it only
// comes to `resolution` where a whole ridge of settings is nearly as strong as the best.
const finest_resolution = 1e-7
const blocks_per_doubling = 1200

// The halves of a block with less than this reach count as small.
const small_reach = 0.01

// If a whole region comes near to passing, the halving stops after this many small blocks.
const max_small_blocks = 20_000

// Samples say too little about a block with a longer reach, so that's always halved.
const max_reach = 0.55

// Blocks come later for each so many powers of 10 that they're smaller, so that a region that
// nearly passes can't hold up all the others.
const decades_per_tier = 2.0

type Search {
  machine: read Machine,
  trials: Trials,
  best: Settings? = none,
  least_strength: F64 = 0.0,  // What a derivative needs, to be worth turning on.
  small_blocks: Int = 0,
}

fn Search.strength(self, settings: Settings) -> F64 { @machine.controller.transfer(settings).i }

// The strength that beats the best so far.
fn Search.target(self) -> F64 {
  best = @best else return 0.0
  growth = min(finest_resolution.ldexp(@small_blocks / blocks_per_doubling), resolution)
  max(@strength(best) * (1.0 + growth), @least_strength)
}

// The first of a dial's values that passes a test, if all the later ones do too.
fn first_value(dial: Dial, is_descending: Bool, holds: fn(Value) -> Bool) -> Value? {
  last = dial.last_position()
  var low = 0, high = last + 1, first: Value? = none
  while low < high {
    middle = (low + high) / 2
    value = dial.value_at(if is_descending { last - middle } else { middle })
    if holds(value) {
      first = value
      high = middle
    } else {
      low = middle + 1
    }
  }

  first
}

// Raises the integral action of these settings to the target, if it's below that. If they then fail
// no trial, it's raised as far as that holds, and the result is checked.
fn Search.climb(edit self, start: Settings) {
  (entry, least) = (@machine.controller.integral, max(@target(), @strength(start)))
  foot = first_value(entry.dial, entry.symbol.is_inverse, integral => {
    @strength(Settings { ..start, integral }) >= least
  }) else return

  if @trials.any_failed(Settings { ..start, integral: foot }) is not none { return }
  top = first_value(entry.dial, not entry.symbol.is_inverse, integral => {
    tried = Settings { ..start, integral }
    @strength(tried) < least or @trials.any_failed(tried) is none
  }) else panic("the foot fails no trial")

  for integral in [top, foot] {
    if @trials.passes(Settings { ..start, integral }) {
      @best = Settings { ..start, integral }
      return
    }
  }
}

// What's known of a block, from the trials that have been made of all its samples.
type Evidence {
  block: Block,
  reaches: Reaches,
  made: List<Trial> = [],
  courses: List<Course> = [],
  floors: List<Floor> = [],
}

// Makes a trial of all of a block's samples. Returns true if that alone rules the block out.
fn Evidence.add(edit self, edit trials: Trials, trial: Trial) -> Bool {
  courses = trials.courses(trial, @block, @reaches.longest()) else return true
  @made.push(trial)
  @floors += courses.map(course => floors.under(course, @block, @reaches))
  @courses += courses
  @floors.any(floor => floor.all(excess => excess > 0.0))
}

// Tries a block's samples and its likeliest settings. Returns none if no more of it can beat the
// best.
fn Search.explore(edit self, block: Block, reaches: Reaches) -> Evidence? {
  samples = block.samples()
  strengths = samples.map(sample => @strength(sample))

  // To save time, a trial is only made if a sample fails it, and none that was made before.
  var evidence = Evidence { block, reaches }
  for at in List.filled_by(samples.size, k => k).sorted_by(k => -strengths[k]) {
    if strengths[at] < @target() { break }
    if evidence.courses.any(course => course[at] > 0.0) { continue }
    @climb(samples[at])
    trial = @trials.any_failed(samples[at]) else continue
    if evidence.add(edit @trials, trial) { return none }
  }

  // Falling short of the target counts like any other excess.
  target = @target()
  if target > 0.0 {
    evidence.floors.push(strengths.map(strength => (target / strength).ln()))
  }

  // What stops the likeliest settings may rule out the rest too.
  while floors.likeliest_weights(evidence.floors, samples.size) is some(weights) {
    likeliest = block.mixed(weights)
    trial = @trials.worst_failed(likeliest) else {
      @climb(likeliest)
      return evidence
    }

    if evidence.made.has(trial) { return evidence }
    if evidence.add(edit @trials, trial) { return none }
  }

  none
}

// Returns the reaches by which to halve a block, or none if it's ruled out.
fn Search.try_block(edit self, block: Block) -> Reaches? {
  reaches = @trials.predicted_reaches(block)
  is_worth_sampling = reaches.longest() < max_reach or block.is_all_samples()
  if not is_worth_sampling { return reaches }
  evidence = try @explore(block, reaches)
  reaches.with_derivative_at_most(derivative_reach.observed(block, evidence.courses))
}

// A block that's yet to be tried, with the strength of its strongest settings. Its own reach isn't
// measured until then, so it goes by that of the block that it's a half of.
data Lead { block: Block, strength: F64, parent_reach: F64 }

// Returns none if all of the block is too noisy.
fn Search.lead(self, block: Block, parent_reach: F64) -> Lead? {
  corners = block.corners(@machine.controller)
  if not corners.any(corner => @machine.allows_noise_of(corner)) { return none }
  Lead { block, strength: try corners.map(corner => corner.i).max(), parent_reach }
}

// By tier, and then by strength.
fn Lead.rank(self) -> (F64, F64) {
  (min((@parent_reach.log10() / decades_per_tier).ceil(), 0.0), @strength)
}

fn comes_first(a: Lead, b: Lead) -> Bool { a.rank() > b.rank() }

// Goes from the strongest settings down, until no block is left that could beat the best.
fn Search.try_blocks(edit self, derivatives: Dial) {
  controller = @machine.controller
  whole = Block {
    proportional: controller.proportional.dial,
    integral: controller.integral.dial,
    derivative: derivatives,
  }

  first = @lead(whole, F64.infinity()) else return
  var leads = Heap.of([first], comes_first)
  @small_blocks = 0
  while @small_blocks < max_small_blocks {
    Lead { block, strength, parent_reach } = leads.pop(comes_first) else return
    if strength < @target() { continue }
    if parent_reach < small_reach { @small_blocks += 1 }
    reaches = @try_block(block) else continue
    for half in block.halves(reaches) {
      if @lead(half, reaches.longest()) is some(lead) { leads.push(lead, comes_first) }
    }
  }
}

// Turning the derivative on makes the noise gain jump, so off and on are searched separately.
fn derivative_ranges(machine: Machine) -> List<Dial> {
  off = Dial.between(0, 0, 1) else panic("0 is a multiple of 1")
  derivative = machine.controller.derivative else return [off]
  dial = derivative.entry.dial
  if dial.lowest > 0 { return [dial] }
  on = Dial.between(dial.step, dial.highest, dial.step) else return [off]
  [off, on]
}

fn proposal(machine: Machine) -> Settings? {
  var search = Search { machine, trials: Trials(machine) }
  for range in derivative_ranges(machine) {
    if search.best is some(off) {
      search.least_strength = search.strength(off) * (1.0 + resolution)
    }

    search.try_blocks(range)
  }

  search.best
}

// The search only proposes, and the final check decides.
pub fn strongest(machine: Machine) -> Approved? {
  claim if result is some(approved) { identical(approved.machine, machine) }

  verdict.approve(machine, try proposal(machine))
}

// Settings that show how far off a machine is, if none were found that pass. They're the strongest
// that would pass without the limits on the load step, or else the controller's weakest.
pub type Fallback = keeps_margins(Settings) | weakest(Settings)

pub fn fallback(machine: Machine) -> Fallback {
  if not machine.load_limits().is_empty() {
    unlimited = machine.without_disturbance()
    if strongest(unlimited) is some(approved) { return :keeps_margins(approved.settings) }
  }

  :weakest(machine.controller.weakest())
}
