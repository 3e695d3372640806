// Searches the controller's entry steps for the strongest integral action.
//
// For a pair of proportional and derivative settings, it mostly asks whether the weakest integral
// setting that would beat the best so far passes. That's one short sweep for most pairs. It also
// finds pairs that pass only with a strong integral action, which is common near the optimum.
import ./controller { Settings }
import ./dial { Dial, Value }
import ./machine { Machine }
import ./margins
import ./nyquist { Zone }
import ./rungs
import ./verdict { Approved }

// An improvement has to be by at least this share.
const resolution = 1e-4

// How many values of each dial are tried: first and last over its whole range, and in between to
// each side of the best so far.
const rough_count = 24
const fine_count = 150
const nearby_count = 30

data Candidate { proportional: Value, integral: Value, derivative: Value, strength: F64 }

fn Candidate.settings(self) -> Settings {
  Settings { proportional: @proportional, integral: @integral, derivative: @derivative }
}

type Search {
  machine: read Machine,
  zone: Zone,
  derivatives: Dial,
  found: List<Candidate> = [],  // Each is stronger than the one before.
  suspect: Size = 0,            // The condition that failed last, and so is likeliest to fail next.
}

fn Search.passes(edit self, settings: Settings) -> Bool {
  transfer = @machine.controller.transfer(settings)
  if not @machine.allows_noise_of(transfer) { return false }
  for offset in 0..@machine.conditions.size {
    at = (@suspect + offset) % @machine.conditions.size
    if nyquist.sweep(@machine.conditions[at].under(transfer), @zone) != 0 {
      @suspect = at
      return false
    }
  }

  true
}

fn Search.candidate(self, proportional: Value, integral: Value, derivative: Value) -> Candidate {
  strength = @machine.controller.transfer(Settings { proportional, integral, derivative }).i
  Candidate { proportional, integral, derivative, strength }
}

// Rank 0 is the weakest integral setting.
fn Search.integral_at(self, rank: Size) -> Value {
  entry = @machine.controller.integral
  entry.dial.value_at(
    if entry.symbol.is_inverse { entry.dial.last_position() - rank } else { rank }
  )
}

// The strength that beats the best so far by the share `growth`.
fn Search.target(self, growth: F64) -> F64 {
  if @found.last() is some(best) { best.strength * (1.0 + growth) } else { 0.0 }
}

// Tries the weakest integral setting that reaches that target.
fn Search.beats_best(edit self, proportional: Value, derivative: Value, growth: F64) -> Bool {
  target = @target(growth)
  rank_count = @machine.controller.integral.dial.last_position() + 1
  var low = 0, high = rank_count
  while low < high {
    middle = (low + high) / 2
    if @candidate(proportional, @integral_at(middle), derivative).strength < target {
      low = middle + 1
    } else {
      high = middle
    }
  }

  if low == rank_count { return false }
  candidate = @candidate(proportional, @integral_at(low), derivative)
  if not @passes(candidate.settings()) { return false }
  @found.push(candidate)
  true
}

fn Search.try_pairs(edit self, proportionals: [Value], derivatives: [Value]) {
  for proportional in proportionals {
    for derivative in derivatives {
      if not @beats_best(proportional, derivative, resolution) { continue }
      for power in reverse 0..8 {
        while @beats_best(proportional, derivative, resolution * 4.0.powi(power)) {}
      }
    }
  }
}

// A pair may pass only in a narrow window of integral settings that's well above the best so far,
// and `try_pairs` would miss that.
fn Search.try_triples(edit self) {
  integrals = rungs.across(@machine.controller.integral.dial, fine_count)
  derivatives = rungs.across(@derivatives, rough_count)
  for proportional in rungs.across(@machine.controller.proportional.dial, rough_count) {
    for derivative in derivatives {
      for integral in integrals {
        candidate = @candidate(proportional, integral, derivative)
        if candidate.strength >= @target(resolution) and @passes(candidate.settings()) {
          @found.push(candidate)
        }
      }
    }
  }
}

// Closes in on the best so far, with ever finer spacing.
fn Search.refine(edit self) {
  var spacing = 0.03
  while spacing > resolution {
    best = @found.last() else return
    @try_pairs(
      rungs.around(
        @machine.controller.proportional.dial,
        best.proportional,
        1.0 + spacing,
        nearby_count,
      ),
      rungs.around(@derivatives, best.derivative, 1.0 + spacing, nearby_count),
    )
    if @found.last() == best { spacing /= 2.0 }
  }
}

fn candidates(machine: Machine, derivatives: Dial) -> List<Candidate> {
  var search = Search { machine, zone: margins.zone_of(machine.margins), derivatives }
  proportionals = machine.controller.proportional.dial
  search.try_pairs(rungs.across(proportionals, rough_count), rungs.across(derivatives, rough_count))
  search.refine()

  // These look for a better peak elsewhere. They're quick now that there's a good answer to beat.
  found_before = search.found.size
  search.try_triples()
  search.try_pairs(rungs.across(proportionals, fine_count), rungs.across(derivatives, fine_count))
  if search.found.size > found_before { search.refine() }

  search.found
}

// Turning the derivative on makes the noise gain jump, so off and on are searched separately.
fn derivative_ranges(machine: Machine) -> List<Dial> {
  off = Dial.between(0, 0, 1) else panic("0 is a multiple of 1")
  derivative = machine.controller.derivative else return [off]
  dial = derivative.entry.dial
  if dial.lowest > 0 { return [dial] }
  on = Dial.between(dial.step, dial.highest, dial.step) else return [off]
  [off, on]
}

// The search only proposes. The answer is its strongest proposal that the final check approves.
pub fn strongest(machine: Machine) -> Approved? {
  claim if result is some(approved) { identical(approved.machine, machine) }

  proposals = derivative_ranges(machine).flat_map(range => candidates(machine, range))
  for proposal in proposals.sorted_by(each => -each.strength) {
    if verdict.approve(machine, proposal.settings()) is some(approved) { return approved }
  }

  none
}
