// Searches the controller's entry steps for the strongest integral action.
//
// For a pair of proportional and derivative settings, it mostly asks whether the weakest integral
// setting that would beat the best so far passes. That's one short sweep for most pairs. It also
// finds pairs that pass only with a strong integral action, which is common near the optimum.
import random
import ./controller { Settings }
import ./dial { Dial, Value }
import ./machine { Machine }
import ./margins
import ./nyquist { Zone }
import ./rungs
import ./verdict { Approved }

// An improvement has to be by at least this share.
const resolution = 1e-4

// How many values of each dial are tried: first and last over its whole range, and in between to
// each side of the best so far.
const rough_count = 24
const fine_count = 150
const nearby_count = 30

// A jump changes the logarithms of two settings by up to its reach, and then the third is set to
// beat the best so far by a share of up to `max_growth`. Long jumps and small shares are commonest.
const jump_count = 10_000
const min_reach = 0.03
const max_reach = 3.0
const max_growth = 0.05

// An integral step is coarse if it's at least this share of the setting.
const coarse_share = 0.01

data Candidate { proportional: Value, integral: Value, derivative: Value, strength: F64 }

fn Candidate.settings(self) -> Settings {
  Settings { proportional: @proportional, integral: @integral, derivative: @derivative }
}

type Search {
  machine: read Machine,
  zone: Zone,
  derivatives: Dial,
  found: List<Candidate> = [],  // Each is stronger than the one before.
  // The conditions. Those that failed last are first, as likeliest to fail next.
  suspects: List<Size>,
}

fn Search.passes(edit self, settings: Settings) -> Bool {
  transfer = @machine.controller.transfer(settings)
  if not @machine.allows_noise_of(transfer) { return false }
  rank = @suspects.find_where(at => {
    nyquist.sweep(@machine.conditions[at].under(transfer), @zone) != 0
  }) else return true

  @suspects.insert(0, @suspects.remove(rank))
  false
}

fn Search.candidate(self, proportional: Value, integral: Value, derivative: Value) -> Candidate {
  strength = @machine.controller.transfer(Settings { proportional, integral, derivative }).i
  Candidate { proportional, integral, derivative, strength }
}

// The first of a dial's values that passes a test, if all the later ones do too.
fn first_value(dial: Dial, is_descending: Bool, holds: fn(Value) -> Bool) -> Value? {
  last = dial.last_position()
  var low = 0, high = last + 1, first: Value? = none
  while low < high {
    middle = (low + high) / 2
    value = dial.value_at(if is_descending { last - middle } else { middle })
    if holds(value) {
      first = value
      high = middle
    } else {
      low = middle + 1
    }
  }

  first
}

// The strength that beats the best so far by the share `growth`.
fn Search.target(self, growth: F64) -> F64 {
  if @found.last() is some(best) { best.strength * (1.0 + growth) } else { 0.0 }
}

// Adds the weakest integral setting that reaches that target.
fn Search.with_integral(self, proportional: Value, derivative: Value, growth: F64) -> Candidate? {
  (entry, target) = (@machine.controller.integral, @target(growth))
  integral = try first_value(entry.dial, entry.symbol.is_inverse, value => {
    @candidate(proportional, value, derivative).strength >= target
  })

  @candidate(proportional, integral, derivative)
}

// Adds the weakest proportional setting that does.
fn Search.with_proportional(self, integral: Value, derivative: Value, growth: F64) -> Candidate? {
  (entry, target) = (@machine.controller.proportional, @target(growth))
  proportional = try first_value(entry.dial, entry.symbol.is_inverse, value => {
    @candidate(value, integral, derivative).strength >= target
  })

  @candidate(proportional, integral, derivative)
}

fn Search.is_quiet(self, candidate: Candidate) -> Bool {
  @machine.allows_noise_of(@machine.controller.transfer(candidate.settings()))
}

// Shortens the derivative to the noise limit, since that's where many an optimum lies.
fn Search.quieted(self, candidate: Candidate) -> Candidate? {
  if @is_quiet(candidate) { return candidate }
  derivative = try first_value(@derivatives, true, value => {
    @is_quiet(Candidate { ..candidate, derivative: value })
  })

  Candidate { ..candidate, derivative }
}

fn Search.beats_best(edit self, proportional: Value, derivative: Value, growth: F64) -> Bool {
  @with_integral(proportional, derivative, growth) is some(candidate) and @adopts(candidate)
}

fn Search.adopts(edit self, candidate: Candidate) -> Bool {
  if not @passes(candidate.settings()) { return false }
  @found.push(candidate)
  true
}

fn Search.try_pairs(edit self, proportionals: [Value], derivatives: [Value]) {
  for proportional in proportionals {
    for derivative in derivatives {
      if not @beats_best(proportional, derivative, resolution) { continue }
      for power in reverse 0..8 {
        while @beats_best(proportional, derivative, resolution * 4.0.powi(power)) {}
      }
    }
  }
}

// A pair may pass only in a narrow window of integral settings that's well above the best so far,
// and `try_pairs` would miss that.
fn Search.try_triples(edit self) {
  integrals = rungs.across(@machine.controller.integral.dial, fine_count)
  derivatives = rungs.across(@derivatives, rough_count)
  for proportional in rungs.across(@machine.controller.proportional.dial, rough_count) {
    for derivative in derivatives {
      for integral in integrals {
        candidate = @candidate(proportional, integral, derivative)
        if candidate.strength >= @target(resolution) and @passes(candidate.settings()) {
          @found.push(candidate)
        }
      }
    }
  }
}

// Closes in on the best so far, with ever finer spacing.
fn Search.refine(edit self) {
  dial = @machine.controller.proportional.dial
  var spacing = 0.03, tried = (List<Value>(), List<Value>())
  while spacing > resolution {
    best = @found.last() else return
    proportionals = rungs.around(dial, best.proportional, 1.0 + spacing, nearby_count)
    derivatives = rungs.around(@derivatives, best.derivative, 1.0 + spacing, nearby_count)

    // Once the rungs are a step apart, finer spacing gives the same ones.
    if (proportionals, derivatives) != tried { @try_pairs(proportionals, derivatives) }
    tried = (proportionals, derivatives)
    if @found.last() == best { spacing /= 2.0 }
  }
}

// With coarse steps, stronger settings may pass only on an island that lies between the rungs.
// Jumps of all sizes from the best so far don't keep to any rungs. The seed is fixed, so the answer
// is too.
fn Search.try_jumps(edit self) {
  controller = @machine.controller
  var rng = random.new(0)
  for _ in 0..jump_count {
    best = @found.last() else return
    reach = max_reach * (min_reach / max_reach).pow(rng.float().powi(2))
    growth = resolution + max_growth * rng.float().powi(4)

    // If many derivatives tie, the best has the shortest, which says little about where to look.
    derivative = if rng.chance(0.5) {
      rungs.jump(@derivatives, best.derivative, reach, edit rng)
    } else {
      @derivatives.value_at(rng.below(@derivatives.last_position() + 1))
    }

    landed = if controller.form is :parallel or rng.chance(0.5) {
      proportional = rungs.jump(controller.proportional.dial, best.proportional, reach, edit rng)
      @with_integral(proportional, derivative, growth)
    } else {
      integral = rungs.jump(controller.integral.dial, best.integral, reach, edit rng)
      @with_proportional(integral, derivative, growth)
    }

    if landed is some(candidate) and @quieted(candidate) is some(quiet) { _ = @adopts(quiet) }
  }
}

// Tries the rough rungs, and closes in on the best of them.
fn first_search(machine: Machine, derivatives: Dial) -> Search {
  suspects: List<Size> = List.filled_by(machine.conditions.size, at => at)
  var search = Search { machine, zone: margins.zone_of(machine.margins), derivatives, suspects }
  proportionals = rungs.across(machine.controller.proportional.dial, rough_count)
  search.try_pairs(proportionals, rungs.across(derivatives, rough_count))
  search.refine()
  search
}

// On a coarse integral dial many pairs tie, so nothing leads to the few that pass a step further.
// A search with the finest integral steps does climb there, and this tries the pairs around its
// peak.
fn Search.try_finer_peak(edit self) {
  best = @found.last() else return
  dial = @machine.controller.integral.dial
  if F64(dial.step) < coarse_share * F64(best.integral) { return }

  var finer = copy @machine
  finer.controller.integral.dial =
    Dial.between(dial.lowest, dial.highest, 0.000001) else panic("any value is a multiple of this")
  peak = first_search(finer, @derivatives).found.last() else return
  @try_pairs(
    rungs.around(@machine.controller.proportional.dial, peak.proportional, 1.01, nearby_count),
    rungs.around(@derivatives, peak.derivative, 1.01, nearby_count),
  )
}

fn candidates(machine: Machine, derivatives: Dial) -> List<Candidate> {
  var search = first_search(machine, derivatives)
  proportionals = machine.controller.proportional.dial

  // These look for a better peak elsewhere. They're quick now that there's a good answer to beat.
  found_before = search.found.size
  search.try_triples()
  search.try_pairs(rungs.across(proportionals, fine_count), rungs.across(derivatives, fine_count))
  if search.found.size > found_before { search.refine() }

  found_on_rungs = search.found.size
  search.try_jumps()
  search.try_finer_peak()
  if search.found.size > found_on_rungs { search.refine() }

  search.found
}

// Turning the derivative on makes the noise gain jump, so off and on are searched separately.
fn derivative_ranges(machine: Machine) -> List<Dial> {
  off = Dial.between(0, 0, 1) else panic("0 is a multiple of 1")
  derivative = machine.controller.derivative else return [off]
  dial = derivative.entry.dial
  if dial.lowest > 0 { return [dial] }
  on = Dial.between(dial.step, dial.highest, dial.step) else return [off]
  [off, on]
}

// The search only proposes. The answer is its strongest proposal that the final check approves.
pub fn strongest(machine: Machine) -> Approved? {
  claim if result is some(approved) { identical(approved.machine, machine) }

  proposals = derivative_ranges(machine).flat_map(range => candidates(machine, range))
  for proposal in proposals.sorted_by(each => -each.strength) {
    if verdict.approve(machine, proposal.settings()) is some(approved) { return approved }
  }

  none
}
