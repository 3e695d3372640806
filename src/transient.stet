// Follows a stable loop's measurement after a load step of 1 percent, until it has died away.
//
// Each step of time is as long as a curve can fit it. So steps shrink around a short lag's kink,
// and grow far beyond the dead time in a sluggish tail. The dead time is exact. It's applied after
// the lags, so a piece shows what the measurement will do one dead time later.
import ./controller { Transfer }
import ./curve { Curve, term_count }
import ./frequency_response { Loop }

// A piece's roughness may be this share of its size. Its error is far smaller.
const precision = 1e-6

// A response has died away once all that the loop holds is this share of what could be noticed.
const remnant = 0.01

// Where following a response gives up.
const max_tries = 300_000

// Times are in ticks. A width is a power of 2, and a start is a multiple of it. So they're exact,
// and the jumps that come around with each dead time fall between pieces.
pub data Piece { start: F64, width: F64, curve: Curve }

// A tick is the dead time if there is one. `delay` is the dead time in ticks.
pub data Trace { tick: F64, delay: F64, pieces: List<Piece> = [] }

// What the loop holds, apart from what's in the dead time. All of it ends at 0.
data State {
  lagged: List<F64>,    // Each lag's output, in units of the measurement.
  filtered: F64 = 0.0,  // The measurement after the derivative's filter.
  load: F64 = 0.0,      // What the integral action has yet to make up for.
}

// The loop, with its controller as i/s + gain + kick filter s / (1 + filter s).
data Chain { i: F64, gain: F64, kick: F64, filter: F64, process_gain: F64, lags: List<F64> }

fn Chain.new(circuit: Loop) -> Chain {
  Transfer { p, i, filter, .. } = circuit.controller
  Chain {
    i,
    gain: p - i * filter,
    kick: circuit.controller.jump() - (p - i * filter),
    filter,
    process_gain: circuit.process.gain.abs(),
    lags: circuit.process.lags.filter(lag => lag > 0.0).sorted_by(lag => -lag),
  }
}

fn Chain.at_rest(self) -> State { State { lagged: List.filled(@lags.size, 0.0) } }

// Passes the measurement through the controller and the lags, over a step of so many seconds.
fn Chain.advance(self, edit state: State, measured: Curve, seconds: F64) -> Curve {
  load = measured.integral().times(-@i * seconds).raised(state.load)
  state.load = load.end()
  var signal = load.plus(measured, -@gain)
  if @filter > 0.0 {
    unfiltered = measured.raised(-state.filtered).decayed(seconds / @filter)
    state.filtered = measured.end() - unfiltered.end()
    signal = signal.plus(unfiltered, -@kick)
  }

  signal = signal.times(@process_gain)
  for at, lag in @lags {
    signal = signal.integral().times(seconds / lag).raised(state.lagged[at]).decayed(seconds / lag)
    state.lagged[at] = signal.end()
  }

  signal
}

// About the most that this state can still move the measurement, if a load of 1 moves it by `peak`.
fn Chain.stored(self, state: State, peak: F64) -> F64 {
  state.lagged.sum(value => value.abs())
    + state.filtered.abs() * (1.0 + @kick.abs() * peak)
    + state.load.abs() * peak
}

// What each term of a curve becomes under a linear map.
type Images = [Curve; term_count]

fn mapped(curve: Curve, images: Images) -> Curve {
  var sum = Curve {}
  for k, image in images { sum = sum.plus(image, curve.terms[k]) }
  sum
}

// What's measured of a piece within its own step, if the dead time is this share of the step.
fn echo_of(share: F64) -> Images {
  var images = [Curve {}; term_count]
  for k in 0..term_count {
    images[k] = Curve.single(k, 1.0).part(0.0, 1.0 - share).placed(share, 1.0)
  }

  images
}

// For steps of 1, 2, 4 and more dead times. The last has no delay, which is all that floats can
// tell of a longer step.
const echoes: List<Images> =
  List.filled_by(64, level => echo_of(1.0.ldexp(-level))) + [echo_of(0.0)]

// A piece that's longer than the dead time acts on itself. This returns what each term of a piece
// without that echo becomes with it, by Gauss-Jordan elimination.
fn Chain.closed(self, seconds: F64, echo: Images) -> Images {
  var closed = [Curve {}; term_count], open = [Curve {}; term_count]
  for k in 0..term_count {
    var state = @at_rest()
    closed[k] = Curve.single(k, 1.0)
    open[k] = closed[k].plus(@advance(edit state, echo[k], seconds), -1.0)
  }

  for k in 0..term_count {
    largest = k + (open[k..].find_max_by(curve => curve.terms[k].abs()) else panic("k is in it"))
    open.swap(k, largest)
    closed.swap(k, largest)
    scale = 1.0 / open[k].terms[k]
    (open[k], closed[k]) = (open[k].times(scale), closed[k].times(scale))
    for other in 0..term_count {
      if other == k { continue }
      factor = -open[other].terms[k]
      open[other] = open[other].plus(open[k], factor)
      closed[other] = closed[other].plus(closed[k], factor)
    }
  }

  closed
}

type Follower {
  chain: Chain,
  trace: Trace,
  state: State,
  now: F64 = 0.0,
  oldest: Size = 0,                  // The first piece that hasn't been measured in full.
  closed: Map<Int, Images> = Map(),  // For steps of 2 to the power of the key.
}

// What's measured of the earlier pieces in the next step. Returns none if the step is more than
// twice as long as one of them, since it could then smooth away a spike.
fn Follower.measured(self, width: F64) -> Curve? {
  var sum = Curve {}
  for piece in @trace.pieces[@oldest..] {
    from = piece.start - @now + @trace.delay
    if from >= width { break }
    if width > 2.0 * piece.width { return none }
    (low, high) = (max(from, 0.0), min(piece.start + piece.width - @now + @trace.delay, width))
    part = piece.curve.part((low - from) / piece.width, (high - from) / piece.width)
    sum = sum.plus(part.placed(low / width, high / width))
  }

  sum
}

// The piece of 2 to the power of `level` ticks that comes next, and the state after it.
fn Follower.attempt(edit self, level: Int) -> (Piece, State)? {
  width = 1.0.ldexp(level)
  seconds = width * @trace.tick
  measured = try @measured(width)
  var state = copy @state
  var curve = @chain.advance(edit state, measured, seconds)
  if width > @trace.delay {
    echo = echoes[if @trace.delay > 0.0 and level < echoes.size { level } else { echoes.size - 1 }]
    curve = mapped(curve, @closed.get_or_insert_by(level, () => @chain.closed(seconds, echo)))
    state = copy @state
    _ = @chain.advance(edit state, measured.plus(mapped(curve, echo)), seconds)
  }

  (Piece { start: @now, width, curve }, state)
}

fn Follower.accept(edit self, piece: Piece, take state: State) {
  @trace.pieces.push(piece)
  @state = state
  @now += piece.width
  while @trace.pieces.get(@oldest) is some(old_piece)
      and @now - (old_piece.start + old_piece.width) >= @trace.delay {
    @oldest += 1
  }
}

fn Follower.is_below(self, level: F64, peak: F64) -> Bool {
  @chain.stored(@state, peak) < level
    and @trace.pieces[@oldest..].all(piece => piece.curve.bound() < level)
}

// The response's Laplace transform gives a weighted mean of it, which the peak has to reach.
fn least_peak(circuit: Loop) -> F64 {
  (Transfer { p, i, d, filter }, process) = (circuit.controller, circuit.process)
  s = 1.0 / (process.dead_time + process.lags.sum())
  var gain = process.gain.abs()
  for lag in process.lags { gain /= 1.0 + lag * s }
  gain / (1.0 + gain * (p + i / s + d * s) / (1.0 + filter * s))
}

// Follows the response until it stays far below both the tolerance and `peak_share` of its peak.
// Returns none if it can't be followed that far.
pub fn follow(circuit: Loop, tolerance: F64, peak_share: F64) -> Trace? {
  follow_until(circuit, tolerance, peak_share, _ => false)
}

// This also stops as soon as what it has is enough.
pub fn follow_until(
  circuit: Loop,
  tolerance: F64,
  peak_share: F64,
  is_enough: fn(Trace) -> Bool,
) -> Trace? {
  (chain, dead_time) = (Chain(circuit), circuit.process.dead_time)
  slowest = max(chain.lags.max() else 0.0, chain.filter)
  trace = if dead_time > 0.0 {
    Trace { tick: dead_time, delay: 1.0 }
  } else {
    Trace { tick: slowest, delay: 0.0 }
  }

  // No spike is much shorter than the slowest lag or filter, so the first step is no longer.
  var level = if 0.0 < slowest < dead_time { (slowest / dead_time).frexp().1 - 1 } else { 0 }
  var follower = Follower { chain, trace, state: State { ..chain.at_rest(), load: 1.0 } }
  var peak = least_peak(circuit)
  for _ in 0..max_tries {
    (piece, state) = follower.attempt(level) else {
      level -= 1
      continue
    }

    if piece.start + piece.width - piece.start != piece.width { return none }
    allowed = precision * max(piece.curve.bound(), min(peak, tolerance))
    if not (piece.curve.roughness() <= allowed) {
      level -= 1
      continue
    }

    follower.accept(piece, state)
    peak = max(peak, piece.curve.mean().abs())
    if follower.is_below(remnant * min(tolerance, peak_share * peak), peak)
        or is_enough(follower.trace) {
      return follower.trace
    }

    // Twice the step makes the last terms about this many times as large.
    is_smooth = piece.curve.roughness() * 1.0.ldexp(term_count - 3) <= allowed
    if is_smooth and follower.now.floor_mod(2.0 * piece.width) == 0.0 { level += 1 }
  }

  none
}
