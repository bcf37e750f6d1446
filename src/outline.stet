// A closed path that winds counterclockwise around every point of a region of the plane, or passes
// through it. It may cross itself. No step here loses any of the region, and only a hull adds to
// it.
import math { tau }
import ./arc { Arc }
import ./complex { Complex }
import ./mobius { Mobius }

// The region may take in infinity, and be the outside of its path. Then every point counts as wound
// around `turns_outside` more times.
pub type Outline { edges: List<Arc>, turns_outside: Int = 0 }

// This is more than a hull has, and more than one sweep of a point and one map can make.
const most_edges = 800

// To save corners, a hull may stand off from the region by about this share of the region's size.
const slack_share = 0.00005

// An edge is level if its ends are this nearly as far from 0, which is well above any rounding.
const level_share = 1e-9

pub fn Outline.point(at: Complex) -> Outline { Outline { edges: [Arc { from: at, to: at }] } }

// How far the region gets from 0.
pub fn Outline.reach(self) -> F64 {
  if @turns_outside > 0 { return F64.infinity() }
  @steady_edges().map(edge => edge.from.norm()).max() else panic("an outline has an edge")
}

// Returns none if the path is too near the map's pole.
pub fn Outline.mapped(self, map: Mobius) -> Outline? {
  var edges = List<Arc>(), winding = 0.0
  for edge in @edges { winding += try edge.add_mapped(map, edit edges) }

  // The pole has gone to infinity, and takes along the turns that were made around it.
  Outline { edges, turns_outside: @turns_outside + try (winding / tau).round().to_int() }
}

// All that the region passes over as it's turned clockwise about 0 by this angle. An edge that
// heads away from 0 is on the leading side, so it goes all the way, and the others stay behind.
// Orbits join the two kinds.
pub fn Outline.swept(self, angle: F64) -> Outline {
  travel = min(angle, tau)
  turn = Complex.clockwise(travel)
  var edges = List<Arc>(), was_leading = false
  for edge in @steady_edges() {
    rise = edge.to.norm_squared() - edge.from.norm_squared()
    is_level = rise.abs() <= level_share * edge.from.norm_squared()
    is_leading = rise > 0.0 and not is_level
    if is_leading and not was_leading { edges.append(arc.orbit(edge.from, travel)) }
    if was_leading and not is_leading { edges.append(orbit_back(edge.from, travel)) }
    if edge.from != edge.to {
      edges.push(if is_leading { edge.times(turn) } else { edge })
    }

    // Rounding may hide which kind a level edge is. The region may be just a line there, as it is
    // between two films of one index, so the path has to go over all that the edge does.
    if is_level { edges.append(arc.orbit(edge.to, travel)) }
    was_leading = is_leading or is_level
  }

  if was_leading { edges.append(orbit_back(@edges[0].from, travel)) }
  Outline { edges, turns_outside: @turns_outside }
}

fn orbit_back(end: Complex, angle: F64) -> List<Arc> {
  arc.orbit(end, angle).reversed().map(piece => piece.reversed())
}

fn Outline.steady_edges(self) -> List<Arc> {
  var parts = List<Arc>()
  for edge in @edges { edge.add_steady_parts(edit parts) }

  parts
}

// Each sweep multiplies the edges, so this comes before it. It takes a hull if there are too many.
pub fn Outline.trimmed(self, view: Mobius) -> Outline? {
  if @edges.size > most_edges { @hull_in(view) } else { self }
}

// Fills in the hollows that the region has once it's mapped by this view, which leaves a few
// hundred edges. Returns none if the view's pole is in the region.
fn Outline.hull_in(self, view: Mobius) -> Outline? { @mapped(view)?.hull()?.mapped(view.inverse()) }

fn Outline.hull(self) -> Outline? {
  if @turns_outside > 0 { return none }

  [left, bottom, right, top] = compass_points(@edges.map(edge => edge.from))
  slack = slack_share * max(right.re - left.re, top.im - bottom.im)
  var points = List<Complex>()
  for edge in @edges { edge.add_corners(slack, edit points) }

  var corners = List<Complex>()
  outermost = compass_points(points)
  for at, from in outermost {
    add_side(edit corners, from, outermost[(at + 1) % 4], points, slack)
  }

  corners.dedup()
  Outline {
    edges: List.filled_by(corners.size, at => Arc {
      from: corners[at],
      to: corners[(at + 1) % corners.size],
    }),
  }
}

// The points that are furthest left, down, right and up.
fn compass_points(points: [Complex]) -> [Complex; 4] {
  (right, up) = (Complex.real(1.0), Complex { re: 0.0, im: 1.0 })
  [furthest(points, -right), furthest(points, -up), furthest(points, right), furthest(points, up)]
}

// Adds corners that pass outside all the points, from one on their hull to another that's at most a
// quarter turn on. So whatever is beyond that chord is alongside it. This is Quickhull.
fn add_side(
  edit corners: List<Complex>,
  from: Complex,
  to: Complex,
  points: [Complex],
  slack: F64,
) {
  outward = Complex { re: to.im - from.im, im: from.re - to.re }
  beyond = points.filter(point => (point - from).dot(outward) > 0.0)
  if beyond.is_empty() { return corners.extend([from, to]) }

  peak = beyond.max_by(point => (point - from).dot(outward)) else panic("there's a point beyond")
  offset = outward * ((peak - from).dot(outward) / outward.norm_squared())
  if offset.norm() <= slack { return corners.extend([from + offset, to + offset]) }

  // allow(may-not-terminate): each call has fewer points beyond its chord.
  add_side(edit corners, from, peak, beyond, slack)
  add_side(edit corners, peak, to, beyond, slack)
}

fn furthest(points: [Complex], direction: Complex) -> Complex {
  points.max_by(point => point.dot(direction)) else panic("a region has a point")
}
