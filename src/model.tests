// Plain textbook formulas for the tests to compare with. They share no arithmetic with the program.

pub data Complex { re: F64, im: F64 = 0.0 }

pub fn Complex.plus(self, other: Complex) -> Complex {
  Complex { re: @re + other.re, im: @im + other.im }
}

pub fn Complex.times(self, other: Complex) -> Complex {
  Complex { re: @re * other.re - @im * other.im, im: @re * other.im + @im * other.re }
}

pub fn Complex.over(self, other: Complex) -> Complex {
  square = other.re * other.re + other.im * other.im
  @times(Complex { re: other.re / square, im: -other.im / square })
}

pub fn Complex.length(self) -> F64 { @re.hypot(@im) }

// A generated byte picks a value between `low` and `high`, on a logarithmic scale.
pub fn spread(byte: u8, low: F64, high: F64) -> F64 { low * (high / low).pow(F64(byte) / 255.0) }
