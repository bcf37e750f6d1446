// A part of a circle, or a straight line. It sets out at an angle of `bend` to the left of its
// chord.
import ./complex { Complex }
import ./mobius { Mobius }

pub data Arc { from: Complex, to: Complex, bend: F64 = 0.0 }

// Sharper arcs are split. So each is well under half a circle, and its ends are enough to place it.
const sharpest_bend = 1.0

// The path that a point takes as it's turned clockwise about 0.
pub fn orbit(start: Complex, angle: F64) -> List<Arc> {
  pieces = (angle / (2.0 * sharpest_bend)).to_int_clamped(0) + 1
  List.filled_by(pieces, at => Arc {
    from: start * Complex.clockwise(angle * (F64(at) / F64(pieces))),
    to: start * Complex.clockwise(angle * (F64(at + 1) / F64(pieces))),
    bend: angle / F64(2 * pieces),
  })
}

pub fn Arc.reversed(self) -> Arc { Arc { from: @to, to: @from, bend: -@bend } }

pub fn Arc.times(self, factor: Complex) -> Arc {
  Arc { ..self, from: @from * factor, to: @to * factor }
}

// `share` runs from 0 to 1 along the arc, and is at its middle at a half.
pub fn Arc.split(self, share: F64) -> [Arc; 2] {
  weight = Complex.clockwise(-@bend) * share
  total = Complex.real(1.0 - share) + weight
  joint = @from + (@to - @from) * (weight / total)
  [
    Arc { from: @from, to: joint, bend: total.angle() },
    Arc { from: joint, to: @to, bend: @bend - total.angle() },
  ]
}

// Adds the arc in parts that each only near 0, or only leave it.
pub fn Arc.add_steady_parts(self, edit arcs: List<Arc>) {
  // How fast the distance from 0 grows, at each end.
  turn = Complex.clockwise(-@bend)
  (first, last) = (@from.dot((@to - @from) * turn), @to.dot((@to - @from) / turn))
  if not (first < 0.0 < last or last < 0.0 < first) { return arcs.push(self) }

  // With s = share / (1 - share), that growth has the sign of first + rise * s + last * s * s.
  // This finds the positive root, in a way that doesn't cancel.
  rise = (@to - @from).dot(@to + @from)
  root = (rise * rise - 4.0 * first * last).sqrt()
  pivot = -(rise + root.copysign(rise)) / 2.0
  share = if (pivot > 0.0) == (last > 0.0) {
    pivot / (pivot + last)
  } else {
    first / (first + pivot)
  }

  arcs.extend(@split(share))
}

// Adds the mapped arc, and returns the angle that this one spans as seen from the map's pole.
// Returns none if it passes too near that pole.
pub fn Arc.add_mapped(self, map: Mobius, edit arcs: List<Arc>) -> F64? {
  span = map.span(@from, @to)
  mapped = Arc { from: try map.apply(@from), to: try map.apply(@to), bend: @bend + span }

  // If the pole is between the arc and its chord, the span is a whole turn out. That's split too,
  // since it makes the bend over half a turn.
  if mapped.bend.abs() > sharpest_bend {
    [first, second] = @split(0.5)

    // allow(may-not-terminate): each half is soon straight enough, or else too near the pole.
    return try first.add_mapped(map, edit arcs) + try second.add_mapped(map, edit arcs)
  }

  arcs.push(mapped)
  span
}

// Adds the corners of a path that never strays to the arc's left, but for its end. Where the arc
// bulges to the right, that follows its tangents to within `slack`.
pub fn Arc.add_corners(self, slack: F64, edit corners: List<Complex>) {
  if @bend >= 0.0 { return corners.push(@from) }

  half_chord = (@to - @from) / 2.0
  height = half_chord * Complex { re: 0.0, im: @bend.tan() }
  if height.norm() > slack {
    // allow(may-not-terminate): each half has about a quarter of the height.
    for half in @split(0.5) { half.add_corners(slack, edit corners) }
  } else {
    corners.extend([@from, @from + half_chord + height])
  }
}
