// An amplitude of light, or a point in the plane.
pub data Complex { re: F64, im: F64 }

pub Complex is vector

pub fn Complex.real(re: F64) -> Complex { Complex { re, im: 0.0 } }

// Multiplying by this turns a point clockwise about 0.
pub fn Complex.clockwise(angle: F64) -> Complex { Complex { re: angle.cos(), im: -angle.sin() } }

// Whether this points along `other`, or less than half a turn counterclockwise from it.
pub fn Complex.is_left_of(self, other: Complex) -> Bool {
  cross = other.re * @im - other.im * @re
  if cross == 0.0 { @dot(other) > 0.0 } else { cross > 0.0 }
}

pub fn Complex.dot(self, other: Complex) -> F64 { @re * other.re + @im * other.im }

pub fn Complex.norm_squared(self) -> F64 { @dot(self) }

pub fn Complex.norm(self) -> F64 { @norm_squared().sqrt() }

// Counterclockwise from the real axis, from -pi to pi.
pub fn Complex.angle(self) -> F64 { @im.atan2(@re) }

// `*` and `/` between two complex numbers call these.
pub fn Complex.times(self, other: Complex) -> Complex {
  Complex { re: @re * other.re - @im * other.im, im: @re * other.im + @im * other.re }
}

pub fn Complex.over(self, divisor: Complex) -> Complex {
  scale = 1.0 / divisor.norm_squared()
  self * Complex { re: divisor.re * scale, im: -divisor.im * scale }
}
