// Each step is taken by an outline, and by one point of its region.
type Step = shift(i8) | nudge(u8) | invert(i8, i8) | sweep(u8, u8) | hull(i8, i8)
type Steps = List<Step> where it.size <= 10

// None of these is a round number, so no path is led straight through a pole.
fn spot(re: i8, im: i8) -> Complex {
  Complex { re: F64(re) / 61.3 + 0.0137, im: F64(im) / 59.1 + 0.0271 }
}

test "no step loses a point of the region" (start: (i8, i8), steps: Steps) {
  var point = spot(start.0, start.1) * 0.77, region = Outline.point(point)
  for step in steps {
    match step {
      :shift(by) => follow(Mobius.shift(F64(by) / 140.0), edit region, edit point)
      :nudge(size) => follow(Mobius.shift(0.5.powi(Int(size) % 64) * 0.9), edit region, edit point)
      :invert(re, im) => follow(Mobius.inversion(spot(re, im)), edit region, edit point)
      :sweep(angle, share) => {
        region = region.trimmed(Mobius.identity())?.swept(F64(angle) / 37.0) else continue
        point = point * Complex.clockwise(F64(angle) / 37.0 * F64(share) / 255.0)
      }
      :hull(re, im) => region = region.hull_in(Mobius.inversion(spot(re, im))) else region
    }
  }

  expect distance_to(region, point) < 1e-7 * (1.0 + point.norm_squared())
}

fn follow(map: Mobius, edit region: Outline, edit point: Complex) {
  if region.mapped(map) is some(mapped) and map.apply(point) is some(moved) {
    (region, point) = (mapped, moved)
  }
}

fn distance_to(region: Outline, point: Complex) -> F64 {
  1.0 / (region.mapped(Mobius.inversion(point))?.reach() else F64.infinity())
}

// A circle of radius 1 about 2, with nothing inside it.
fn ring() -> Outline {
  circle = Outline.point(Complex.real(1.0)).swept(100.0)
  to_the_right = Mobius.inversion(Complex.real(-2.0)).then(Mobius.inversion(Complex.real(0.0)))
  circle.mapped(to_the_right) else panic("the pole is at infinity")
}

test "a sweep keeps a region's holes, and a hull fills them" {
  expect ring().reach().is_near(3.0, 1e-12)
  expect distance_to(ring().swept(0.1), Complex.real(2.0)).is_near(1.0 - 4.0 * 0.05.sin(), 1e-12)
  expect distance_to(ring().swept(tau), Complex.real(0.0)).is_near(1.0, 1e-12)
  expect distance_to(ring().swept(tau), Complex.real(-2.0)) == 0.0

  hull = ring().hull_in(Mobius.identity()) else panic("it's bounded")
  expect distance_to(hull, Complex.real(2.0)) == 0.0 and 3.0 <= hull.reach() < 3.001
  expect hull.edges.size < most_edges
}

test "a hull that's taken from inside a hole is all that's outside it" {
  outside = ring().hull_in(Mobius.inversion(Complex.real(2.0))) else panic("the hole is empty")
  expect outside.reach() == F64.infinity() and distance_to(outside, Complex.real(-50.0)) == 0.0
  expect 0.499 < distance_to(outside, Complex.real(2.5)) <= 0.5
}

test "two sweeps in a row reach as far as one of both angles, however the radius is rounded" {
  for at in 1..300 {
    start = Complex { re: F64(at) / 307.0, im: 0.3 }
    region = Outline.point(start).swept(2.8).swept(1.1)
    for angle in [0.0, 0.5, 2.0, 3.5, 3.9] {
      expect distance_to(region, start * Complex.clockwise(angle)) < 1e-9
    }

    expect distance_to(region, start * Complex.clockwise(4.0)) > 0.01
  }
}
