// A slow model of the response to a load step, in many equal steps of time. It takes the controller
// as its manual gives it, and shares no arithmetic with the program.
import ../frequency_response { Process }
import ./model
import ./sheets { Pid }

// A signal goes straight from one to the other in a step, and may jump between steps.
data Line { from: F64, to: F64 }

data Lag { time: F64, decay: F64, output: F64 = 0.0 }

fn Lag.new(time: F64, step: F64) -> Lag { Lag { time, decay: -(-step / time).expm1() } }

// This is exact for a straight input.
fn Lag.pass(edit self, input: Line, step: F64) -> Line {
  (from, rise) = (@output, input.to - input.from)
  @output += (input.from - from - rise * @time / step) * @decay + rise
  Line { from, to: @output }
}

data Rig { pid: Pid, gain: F64, step: F64, filter: Lag, lags: List<Lag>, integral: F64 = 0.0 }

// The controller's output for this measurement.
fn Rig.control(edit self, measured: Line) -> Line {
  pid = @pid
  var input = measured, derivative = Line { from: 0.0, to: 0.0 }
  if pid.time > 0.0 {
    filtered = @filter.pass(measured, @step)
    derivative = Line {
      from: pid.time * (measured.from - filtered.from) / pid.filter,
      to: pid.time * (measured.to - filtered.to) / pid.filter,
    }

    if pid.form is :series {
      input = Line { from: filtered.from + derivative.from, to: filtered.to + derivative.to }
    }
  }

  integral = Line { from: @integral, to: @integral + @step * (input.from + input.to) / 2.0 }
  @integral = integral.to
  Line {
    from: pid.output(input.from, integral.from, derivative.from),
    to: pid.output(input.to, integral.to, derivative.to),
  }
}

fn Pid.output(self, input: F64, integral: F64, derivative: F64) -> F64 {
  -@scale * match @form {
    :ideal => @gain * (input + @rate * integral + derivative)
    :series => @gain * (input + @rate * integral)
    :parallel => @gain * input + @rate * integral + derivative
  }
}

fn Rig.respond(edit self, input: Line) -> Line {
  var signal = Line { from: @gain * input.from, to: @gain * input.to }
  for edit lag in @lags { signal = lag.pass(signal, @step) }
  signal
}

fn Rig.around(edit self, measured: Line) -> Line {
  output = @control(measured)
  @respond(Line { from: output.from + 1.0, to: output.to + 1.0 })
}

// The measurement at the start and the end of each step, for a load of 1.
pub data Record { step: F64, lines: List<Line> }

// Returns none unless the response is below `faint` of its peak for the last third of the record,
// within `max_steps`. The quickest thing in the loop takes `detail` steps.
pub fn record(pid: Pid, process: Process, faint: F64, detail: F64, max_steps: Size) -> Record? {
  var quickest = (process.lags + [pid.filter, process.dead_time]).filter(time => time > 0.0).min()
    else panic("there's a lag or a dead time")
  while model.open_loop(pid, process, 1.0 / quickest).length() > 1.0 { quickest /= 2.0 }
  delay = try (detail * process.dead_time / quickest).ceil().to_int(0, max_steps)
  step = if delay > 0 { process.dead_time / F64(delay) } else { quickest / detail }
  lags = process.lags.filter(lag => lag > 0.0).map(lag => Lag(lag, step))
  var rig = Rig { pid, gain: process.gain, step, filter: Lag(pid.filter, step), lags }
  var lines = List.filled(delay, Line { from: 0.0, to: 0.0 }), peak = 0.0, last_loud = delay
  for at in 0..max_steps {
    lines.push(
      rig.around(if delay > 0 { lines[at] } else { rig.consistent(lines.last()?.to else 0.0) })
    )
    size = lines[at + delay].to.abs()
    peak = max(peak, size)
    if size > faint * peak { last_loud = at + delay }
    if at > last_loud + last_loud / 2 { return Record { step, lines } }
  }

  none
}

// With no dead time, the measurement has to end the step at the value that it brings about.
fn Rig.consistent(self, from: F64) -> Line {
  var first = copy self, second = copy self
  at_zero = first.around(Line { from, to: 0.0 }).to
  at_one = second.around(Line { from, to: 1.0 }).to
  Line { from, to: at_zero / (1.0 - at_one + at_zero) }
}

fn Record.furthest(self, side: F64) -> F64 {
  var most = 0.0
  for line in @lines { most = max(most, max(side * line.from, side * line.to)) }
  most
}

pub fn Record.peak(self) -> F64 { max(@furthest(1.0), @furthest(-1.0)) }

// In percent, however small.
pub fn Record.swing(self) -> F64 { 100.0 * @furthest(-1.0) / @peak() }

pub fn Record.recovery(self, tolerance: F64) -> F64 {
  at = @lines.find_last_where(line => max(line.from.abs(), line.to.abs()) > tolerance)
    else return 0.0
  (from, to) = (@lines[at].from.abs(), @lines[at].to.abs())
  (F64(at) + if to > tolerance { 1.0 } else { (from - tolerance) / (from - to) }) * @step
}
