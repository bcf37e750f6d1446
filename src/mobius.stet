// The map from z to (a z + b) / (c z + d). It takes each arc of a circle to another. It
// sends one point, its pole, to infinity.
import ./complex { Complex }

pub type Mobius { a: Complex, b: Complex, c: Complex, d: Complex }

const zero = Complex.real(0.0)
const one = Complex.real(1.0)

// Any nearer to the pole, rounding would swamp the answer.
const least_divisor = 1e-12

pub fn Mobius.identity() -> Mobius { Mobius.scaling(one) }

// z to factor * z
pub fn Mobius.scaling(factor: Complex) -> Mobius { Mobius { a: factor, b: zero, c: zero, d: one } }

// z to (z + by) / (by * z + 1)
pub fn Mobius.shift(by: F64) -> Mobius { Mobius { a: one, b: one * by, c: one * by, d: one } }

// z to 1 / (z - pole)
pub fn Mobius.inversion(pole: Complex) -> Mobius { Mobius { a: zero, b: one, c: one, d: -pole } }

pub fn Mobius.inverse(self) -> Mobius { Mobius { a: @d, b: -@b, c: -@c, d: @a } }

// This map, followed by the next. It's scaled so that no number of them overflows.
pub fn Mobius.then(self, next: Mobius) -> Mobius {
  (a, b) = (next.a * @a + next.b * @c, next.a * @b + next.b * @d)
  (c, d) = (next.c * @a + next.d * @c, next.c * @b + next.d * @d)
  scale = 1.0 / (c.norm_squared() + d.norm_squared()).sqrt()
  Mobius { a: a * scale, b: b * scale, c: c * scale, d: d * scale }
}

// Where the point goes, or none if it's too near the pole to tell.
pub fn Mobius.apply(self, point: Complex) -> Complex? {
  (dividend, divisor) = (@a * point + @b, @divisor(point))
  is_clear = divisor.norm_squared() > least_divisor.powi(2) * (1.0 + dividend.norm_squared())
  if is_clear { dividend / divisor } else { none }
}

// The angle from one point counterclockwise to another, as seen from the pole. An arc between them
// bends that much more once it's mapped.
pub fn Mobius.span(self, from: Complex, to: Complex) -> F64 {
  (@divisor(to) / @divisor(from)).angle()
}

fn Mobius.divisor(self, point: Complex) -> Complex { @c * point + @d }
