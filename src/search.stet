// Searches the controller's entry steps for the strongest integral action.
//
// For a pair of proportional and derivative settings, it mostly asks whether the weakest integral
// setting that would beat the best so far passes. That's one short sweep for most pairs. It also
// finds pairs that pass only with a strong integral action, which is common near the optimum.
//
// Settings that pass only on a small island can lie between those pairs. So it ends by dividing all
// the stronger settings into blocks, and halving each block that comes near to passing.
//
// With limits on the response to a load step, settings can fail by being too weak, so the rungs may
// find no start. There it searches by the margins alone, and if that answer exceeds a limit, the
// blocks go down from it before the rungs are tried.
import ./blocks { Block }
import ./controller { Settings, Transfer }
import ./dial { Dial, Value }
import ./disturbance
import ./machine { Condition, Machine }
import ./margins
import ./nyquist { Zone }
import ./rungs
import ./verdict { Approved }

// An improvement has to be by at least this share.
const resolution = 1e-4

// How many values of each dial are tried: in two passes over its whole range, and then to
// each side of the best so far.
const rough_count = 24
const fine_count = 150
const nearby_count = 30

// Blocks are only searched for an improvement by this share, since there are so many near the best.
const block_resolution = 0.009

// A block's center says too little about a block with a longer reach, so that's always halved.
const max_block_reach = 0.5

// If a whole region comes near to passing, the halving stops after this many blocks.
const max_blocks = 50_000

// Following a response takes far longer than a sweep, so only this many conditions are asked
// whether a block is beyond the limits.
const prime_suspect_count = 8

data Candidate { proportional: Value, integral: Value, derivative: Value, strength: F64 }

fn Candidate.settings(self) -> Settings {
  Settings { proportional: @proportional, integral: @integral, derivative: @derivative }
}

// The searches with and without a derivative each stop within the resolution of their best, so a
// derivative has to win by more than that.
fn Candidate.merit(self) -> F64 {
  if @derivative == 0 { @strength * (1.0 + resolution) } else { @strength }
}

type Search {
  machine: read Machine,
  zone: Zone,
  derivatives: Dial,
  ceiling: F64 = F64.infinity(),  // Nothing stronger keeps the margins.
  found: List<Candidate> = [],    // Each is stronger than the one before.
  // The conditions. Those that failed last are first, as likeliest to fail next.
  suspects: List<Size>,
}

fn falls_short(condition: Condition, transfer: Transfer, zone: Zone) -> Bool {
  nyquist.sweep(condition.under(transfer), zone) != 0
}

fn Search.any_condition(edit self, is_failing: fn(Condition) -> Bool) -> Bool {
  rank = @suspects.find_where(at => is_failing(@machine.conditions[at])) else return false
  @suspects.insert(0, @suspects.remove(rank))
  true
}

fn Search.prime_suspects(self) -> [Size] { @suspects.first_items(prime_suspect_count) }

fn Search.passes(edit self, settings: Settings) -> Bool {
  transfer = @machine.controller.transfer(settings)
  (machine, zone) = (@machine, @zone)
  machine.allows_noise_of(transfer) and not @any_condition(condition => {
    falls_short(condition, transfer, zone)
      or not machine.exceeded_in(condition, transfer).is_empty()
  })
}

fn Search.candidate(self, proportional: Value, integral: Value, derivative: Value) -> Candidate {
  strength = @machine.controller.transfer(Settings { proportional, integral, derivative }).i
  Candidate { proportional, integral, derivative, strength }
}

// The first of a dial's values that passes a test, if all the later ones do too.
fn first_value(dial: Dial, is_descending: Bool, holds: fn(Value) -> Bool) -> Value? {
  last = dial.last_position()
  var low = 0, high = last + 1, first: Value? = none
  while low < high {
    middle = (low + high) / 2
    value = dial.value_at(if is_descending { last - middle } else { middle })
    if holds(value) {
      first = value
      high = middle
    } else {
      low = middle + 1
    }
  }

  first
}

// The strength that beats the best so far by the share `growth`.
fn Search.target(self, growth: F64) -> F64 {
  if @found.last() is some(best) { best.strength * (1.0 + growth) } else { 0.0 }
}

// Adds the weakest integral setting that reaches that target.
fn Search.with_integral(self, proportional: Value, derivative: Value, growth: F64) -> Candidate? {
  (entry, target) = (@machine.controller.integral, @target(growth))
  integral = try first_value(entry.dial, entry.symbol.is_inverse, value => {
    @candidate(proportional, value, derivative).strength >= target
  })

  @candidate(proportional, integral, derivative)
}

fn Search.beats_best(edit self, proportional: Value, derivative: Value, growth: F64) -> Bool {
  @with_integral(proportional, derivative, growth) is some(candidate) and @adopts(candidate)
}

fn Search.adopts(edit self, candidate: Candidate) -> Bool {
  if not @passes(candidate.settings()) { return false }
  @found.push(candidate)
  true
}

fn Search.try_pairs(edit self, proportionals: [Value], derivatives: [Value]) {
  for proportional in proportionals {
    for derivative in derivatives {
      if not @beats_best(proportional, derivative, resolution) { continue }
      for power in reverse 0..8 {
        while @beats_best(proportional, derivative, resolution * 4.0.powi(power)) {}
      }
    }
  }
}

// Closes in on the best so far, with ever finer spacing.
fn Search.refine(edit self) {
  dial = @machine.controller.proportional.dial
  var spacing = 0.03, tried = (List<Value>(), List<Value>())
  while spacing > resolution {
    best = @found.last() else return
    proportionals = rungs.around(dial, best.proportional, 1.0 + spacing, nearby_count)
    derivatives = rungs.around(@derivatives, best.derivative, 1.0 + spacing, nearby_count)

    // Once the rungs are a step apart, finer spacing gives the same ones.
    if (proportionals, derivatives) != tried { @try_pairs(proportionals, derivatives) }
    tried = (proportionals, derivatives)
    if @found.last() == best { spacing /= 2.0 }
  }
}

// A block that's yet to be tried, with the strength of its strongest settings.
data Lead { strength: F64, reach: F64, block: Block }

// Returns none if all of the block is too noisy, or above the ceiling.
fn Search.lead(self, take block: Block) -> Lead? {
  corners = block.corners(@machine.controller)
  if not corners.any(corner => @machine.allows_noise_of(corner)) { return none }
  if corners.all(corner => corner.i > @ceiling) { return none }

  // With limits, the blocks have no answer from the rungs to beat, so they have to cover far more.
  if not @machine.limits().is_empty() {
    effects = @prime_suspects().map(at => {
      block.effect_on(@machine.controller, @machine.conditions[at].process, @zone.min_gain())
    })

    block.derivative_effect = effects.max() else panic("a machine has a condition")
  }

  Lead { strength: try corners.map(corner => corner.i).max(), reach: block.reach(), block }
}

fn comes_first(a: Lead, b: Lead) -> Bool { (a.strength, a.reach) > (b.strength, b.reach) }

// Whether one condition misses one margin at all of a block's corners, and by more than the block's
// reach at its center. The center alone won't do: a margin changes quickly where the curve crosses
// the axis or the unit circle at a shallow angle.
fn Search.is_hopeless(edit self, block: Block) -> Bool {
  center = block.center(@machine.controller)
  corners = block.corners(@machine.controller)
  zones = @machine.margins.map(required => margins.zone_of([required]))
  whole_zone = @zone

  // Where the integral and the derivative action cancel, a change in either counts for more.
  reach = block.reach() * max((center.i * center.d).sqrt() / center.p, 1.0)
  @any_condition(condition => {
    falls_short(condition, center, whole_zone.shrunk(reach)) and zones.any(zone => {
      falls_short(condition, center, zone.shrunk(reach))
        and corners.all(corner => falls_short(condition, corner, zone))
    })
  })
}

fn Search.excesses(self, condition: Condition, transfer: Transfer) -> List<F64>? {
  (given, circuit) = (try @machine.disturbance, condition.under(transfer))
  if nyquist.stability(circuit) is not :stable { return none }
  disturbance.excesses(circuit, given.load_in(condition), given.limits)
}

// Whether the condition exceeds a limit in one way at all of a block's corners, and at its center
// by more than any corner adds to that. So the excess can't dip to 0 in between, unless it bends
// both ways.
fn Search.exceeds_throughout(self, condition: Condition, block: Block) -> Bool {
  center = @excesses(condition, block.center(@machine.controller)) else return false
  var exceeded = List.filled_by(center.size, at => at).filter(at => center[at] > 0.0)
  for corner in block.corners(@machine.controller) {
    if exceeded.is_empty() { return false }
    excesses = @excesses(condition, corner) else return false
    exceeded.retain(at => 0.0 < excesses[at] < 2.0 * center[at])
  }

  not exceeded.is_empty()
}

fn Search.is_beyond_limits(self, block: Block) -> Bool {
  not @machine.limits().is_empty()
    and @prime_suspects().any(at => @exceeds_throughout(@machine.conditions[at], block))
}

// Goes from the strongest settings down, until no block is left that could beat the best.
fn Search.try_blocks(edit self) {
  controller = @machine.controller
  whole = Block { parts: [controller.proportional.dial, controller.integral.dial, @derivatives] }
  first = @lead(whole) else return
  var leads = Heap.of([first], comes_first)
  for _ in 0..max_blocks {
    Lead { strength, reach, block } = leads.pop(comes_first) else return
    if strength < @target(block_resolution) { return }
    if reach < max_block_reach {
      if @is_hopeless(block) or @is_beyond_limits(block) { continue }
      [proportional, integral, derivative] = block.middle()
      candidate = @candidate(proportional, integral, derivative)
      if candidate.strength >= @target(block_resolution) { _ = @adopts(candidate) }
    }

    for half in block.halves() {
      if @lead(half) is some(lead) { leads.push(lead, comes_first) }
    }
  }
}

// Each pass is quicker for having the last one's answer to beat.
fn Search.try_rungs(edit self) {
  proportionals = @machine.controller.proportional.dial
  for count in [rough_count, fine_count] {
    found_before = @found.size
    @try_pairs(rungs.across(proportionals, count), rungs.across(@derivatives, count))
    if @found.size > found_before { @refine() }
  }
}

fn candidates(machine: Machine, derivatives: Dial) -> List<Candidate> {
  suspects: List<Size> = List.filled_by(machine.conditions.size, at => at)
  var search = Search { machine, zone: margins.zone_of(machine.margins), derivatives, suspects }
  if machine.limits().is_empty() {
    search.try_rungs()
    found_on_rungs = search.found.size
    search.try_blocks()
    if search.found.size > found_on_rungs { search.refine() }
  } else {
    top = candidates(machine.without_limits(), derivatives).last() else return []
    if search.adopts(top) { return search.found }
    search.ceiling = top.strength * (1.0 + block_resolution)
    search.try_blocks()
    search.refine()
    search.try_rungs()
  }

  search.found
}

// Turning the derivative on makes the noise gain jump, so off and on are searched separately.
fn derivative_ranges(machine: Machine) -> List<Dial> {
  off = Dial.between(0, 0, 1) else panic("0 is a multiple of 1")
  derivative = machine.controller.derivative else return [off]
  dial = derivative.entry.dial
  if dial.lowest > 0 { return [dial] }
  on = Dial.between(dial.step, dial.highest, dial.step) else return [off]
  [off, on]
}

// The search only proposes. The answer is its strongest proposal that the final check approves.
pub fn strongest(machine: Machine) -> Approved? {
  claim if result is some(approved) { identical(approved.machine, machine) }

  proposals = derivative_ranges(machine).flat_map(range => candidates(machine, range))
  for proposal in proposals.sorted_by(each => -each.merit()) {
    if verdict.approve(machine, proposal.settings()) is some(approved) { return approved }
  }

  none
}
