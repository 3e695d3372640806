// Tries settings on a machine for the search, and remembers their symptoms.
import ../controller { Settings }
import ../machine { Machine }
import ../margins
import ../nyquist { Zone }
import ../verdict { Fault }
import ./blocks { Block, Reaches }
import ./derivative_reach
import ./load_symptoms
import ./margin_symptoms
import ./symptom { Course, Symptom }

// Only this many conditions are asked for their symptoms, so that thousands take little longer.
const prime_suspect_count = 8

// A loop that doesn't keep this share of each margin may ring for ages, so it isn't followed.
const least_margin_share = 0.25

// A sweep gives up on a curve that runs along the zone's disk, even about this far outside it.
const max_sweep_error = 1e-4

// The clearance is made a little wider than was just needed, so that it seldom has to grow again.
const clearance_factor = 1.1

// The excess of a margin changes by far less than this many times a block's reach.
const max_slope = 8.0

// The noise limit, or the margins or the limits on the response in the condition at this position.
internal type Trial = noise | margins(Size) | load_step(Size)

internal type Trials {
  machine: read Machine,
  zone: Zone,
  clearance: F64 = 0.0,  // How far outside the disk sweeps have turned out to need the curve.
  // The conditions. Those that failed last are first, as likeliest to fail next.
  suspects: List<Size>,
  seen: Map<(Trial, Settings), List<Symptom>> = Map(),
}

internal fn Trials.new(machine: Machine) -> Trials {
  suspects: List<Size> = List.filled_by(machine.conditions.size, at => at)
  Trials { machine, zone: margins.zone_of(machine.margins), suspects }
}

fn Trials.prime_suspects(self) -> [Size] { @suspects.first_items(prime_suspect_count) }

fn Trials.accuse(edit self, condition: Size) {
  rank = @suspects.find(condition) else panic("every condition is a suspect")
  @suspects[..rank + 1].rotate_right(1)
}

// A block's reaches before any trial, in the prime suspect where its derivative matters most.
internal fn Trials.predicted_reaches(self, block: Block) -> Reaches {
  most = @prime_suspects()
      .map(at => {
        process = @machine.conditions[at].process
        derivative_reach.predicted(block, @machine.controller, process, @zone.min_gain())
      })
      .max()
    else panic("a machine has a condition")

  block.reaches().with_derivative_at_most(most)
}

fn Trials.examine(self, trial: Trial, settings: Settings) -> List<Symptom> {
  transfer = @machine.controller.transfer(settings)
  match trial {
    :noise => {
      var excess = (transfer.noise_gain() / @machine.max_noise_gain).ln()
      if @machine.allows_noise_of(transfer) { excess = min(excess, 0.0) }
      [Symptom { kind: :noise, excess }]
    }
    :margins(at) => {
      zone = Zone { ..@zone, radius: @zone.radius + @clearance }
      margin_symptoms.symptoms(@machine.conditions[at].under(transfer), zone)
    }
    :load_step(at) => {
      given = @machine.disturbance else panic("limits are only tried if there are some")
      circuit = @machine.conditions[at].under(transfer)
      if nyquist.sweep(circuit, @zone.scaled(least_margin_share)) != 0 { return [symptom.failure] }
      load_symptoms.symptoms(circuit, given.load_in(@machine.conditions[at]), given.limits)
    }
  }
}

fn Trials.symptoms(edit self, trial: Trial, settings: Settings) -> List<Symptom> {
  if @seen.get((trial, settings)) is some(known) { return known }
  symptoms = @examine(trial, settings)
  @seen[(trial, settings)] = symptoms
  symptoms
}

// For each symptom by which some of a block's samples fail the trial, its excess in all of them.
// Returns none if they all fail by so much that the rest of the block has to.
internal fn Trials.courses(edit self, trial: Trial, block: Block, reach: F64) -> List<Course>? {
  samples = block.samples().map(sample => @symptoms(trial, sample))

  // Against a tight tolerance, a response's excess can be far steeper than a margin's. So its size
  // only counts next to a loop that's barely stable, where every response rings.
  can_tell = trial is :margins(_) or samples.any(each => each.has(symptom.failure))
  if can_tell and symptom.all_exceed(samples, max_slope * reach) { return none }
  symptom.courses(samples)
}

// The quicker ones come first.
fn Trials.all(self) -> List<Trial> {
  var all = [Trial.noise] + @prime_suspects().map(at => Trial.margins(at))
  if not @machine.load_limits().is_empty() {
    all += @prime_suspects().map(at => Trial.load_step(at))
  }

  all
}

// A trial that these settings fail by their symptoms.
internal fn Trials.any_failed(edit self, settings: Settings) -> Trial? {
  for trial in @all() {
    if symptom.worst_excess(@symptoms(trial, settings)) > 0.0 {
      if trial is :margins(at) | :load_step(at) { @accuse(at) }
      return trial
    }
  }

  none
}

// The one that they fail by most, which takes longer to find.
internal fn Trials.worst_failed(edit self, settings: Settings) -> Trial? {
  var worst: Trial? = none, most = 0.0
  for trial in @all() {
    excess = symptom.worst_excess(@symptoms(trial, settings))
    if excess > most { (worst, most) = (trial, excess) }
  }

  worst
}

// Whether these settings fail no trial, and no condition in the final check. If only that finds a
// fault, they fail a trial from then on.
internal fn Trials.passes(edit self, settings: Settings) -> Bool {
  if @any_failed(settings) is not none { return false }
  (machine, transfer) = (@machine, @machine.controller.transfer(settings))
  for at in copy @suspects {
    fault = verdict.fault(machine, machine.conditions[at], transfer) else continue
    @accuse(at)
    if @any_failed(settings) is none {
      // No symptom showed this fault.
      symptoms = @symptoms(:margins(at), settings)
      if @clearance_to_show(fault, symptoms) is some(clearance) { @set_clearance(clearance) }
      @remember_as_failed(:margins(at), settings, symptoms)
    }

    return false
  }

  true
}

// A sweep may have failed the sensitivity of a curve that's just outside the disk. If so, this
// returns a clearance with which the symptoms show that, for these settings and for their
// neighbors.
fn Trials.clearance_to_show(self, fault: Fault, symptoms: [Symptom]) -> F64? {
  :short_of(missed, _) = fault else return none
  if not missed.any(required => required.margin is :sensitivity) { return none }
  spare = -symptom.worst_excess(symptoms.filter(each => each.kind is :approach))
  clearance = clearance_factor * (@clearance + spare)

  // The disk has to stay well clear of the origin, where the curve ends.
  max_clearance = (1.0 - @zone.radius) / 2.0
  if spare < max_sweep_error and clearance < max_clearance { clearance } else { none }
}

// The margins' symptoms depend on the clearance, so those that were seen are out of date.
fn Trials.set_clearance(edit self, clearance: F64) {
  @clearance = clearance
  @seen.retain((key, _) => key.0 is not :margins(_))
}

// This keeps the search from proposing the same settings again.
fn Trials.remember_as_failed(edit self, trial: Trial, settings: Settings, symptoms: [Symptom]) {
  @seen[(trial, settings)] = copy symptoms + [symptom.failure]
}
