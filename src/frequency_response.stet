// The open loop's frequency response, at one frequency and over whole bands of them.
//
// Samples alone could miss a narrow peak, or a whole turn that the dead time makes between two of
// them. So the response is split into parts that only rise or only fall with the frequency, and
// their values at a band's two ends then bound it everywhere in between.
import ./controller { Transfer }

// gain exp(-dead_time s) / ((1 + lags[0] s) (1 + lags[1] s) …), with times in seconds.
pub data Process { gain: F64, lags: List<F64>, dead_time: F64 }

// The controller is taken to act against the process, so the sign of the gain doesn't matter.
pub data Loop { controller: Transfer, process: read Process }

// The response at `omega` radians per second.
pub type Sample {
  pub readonly omega: F64,
  imaginary: F64,    // Of the controller's numerator, p + j (d omega - i / omega). It rises.
  numerator: F64,    // That number's length, which is smallest where `imaginary` is 0.
  lead: F64,         // Its angle, which rises.
  attenuation: F64,  // The gain of the process and the filter, which falls.
  lag: F64,          // Their phase lag, which rises.
}

// Bounds on the response over a band. Phases are in radians, and aren't wrapped.
pub data Bounds { min_gain: F64, max_gain: F64, min_phase: F64, max_phase: F64 }

// Bounds are widened by this share, which is far more than the error from rounding floats.
const slack = 1e-11

pub fn Sample.gain(self) -> F64 { @numerator * @attenuation }
pub fn Sample.phase(self) -> F64 { @lead - @lag }

// The square of the factor by which a lag divides the gain.
fn damping(lag: F64, omega: F64) -> F64 { 1.0 + (lag * omega) * (lag * omega) }

fn Process.gain_at(self, omega: F64) -> F64 {
  var product = 1.0
  for lag in @lags { product *= damping(lag, omega) }
  @gain.abs() / product.sqrt()
}

pub fn Loop.sample(self, omega: F64) -> Sample {
  Transfer { p, i, d, filter } = @controller
  imaginary = d * omega - i / omega
  var lag = @process.dead_time * omega + (filter * omega).atan()
  for time in @process.lags { lag += (time * omega).atan() }
  Sample {
    omega,
    imaginary,
    numerator: (p * p + imaginary * imaginary).sqrt(),
    lead: (imaginary / p).atan(),
    attenuation: @process.gain_at(omega) / damping(filter, omega).sqrt(),
    lag,
  }
}

pub fn Loop.bounds_between(self, low: Sample, high: Sample) -> Bounds {
  has_dip = low.imaginary <= 0.0 <= high.imaginary
  least = if has_dip { @controller.p } else { min(low.numerator, high.numerator) }
  phase_slack = slack * (1.0 + high.lag)
  Bounds {
    min_gain: least * high.attenuation * (1.0 - slack),
    max_gain: max(low.numerator, high.numerator) * low.attenuation * (1.0 + slack),
    min_phase: low.lead - high.lag - phase_slack,
    max_phase: high.lead - low.lag + phase_slack,
  }
}

// A lower bound on the gain at every frequency up to the sample's.
pub fn Loop.min_gain_below(self, sample: Sample) -> F64 {
  least = if sample.imaginary < 0.0 { sample.numerator } else { @controller.p }
  least * sample.attenuation * (1.0 - slack)
}

// An upper bound on the gain at every frequency from `omega` up.
pub fn Loop.max_gain_above(self, omega: F64) -> F64 {
  Transfer { p, i, d, filter } = @controller

  // At a higher frequency w, the controller's squared gain is at most this fraction with w in its
  // d and filter parts. That moves steadily from its value here to the square of the jump.
  square = (p * p + (i / omega) * (i / omega) + (d * omega) * (d * omega)) / damping(filter, omega)
  max(square.sqrt(), @controller.jump()) * @process.gain_at(omega) * (1.0 + slack)
}
