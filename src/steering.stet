// The coatings that the search for a rescue steers by. No verdict depends on them.
import ./corners
import ./optics { Extremes, Stack, percent_reflected }
import ./recipe { Recipe }
import ./sweeps
import ./thickness { Range }

// The search weighs these for every plan. They're quicker to find than `sweeps.anchors`, but their
// corners may not be the extreme ones.
pub fn rough_anchors(design: Recipe, ranges: [Range], wavelength: Int) -> List<Stack> {
  sweeps.anchors_from(corners.rough_extremes(design, ranges, F64(wavelength)), design, ranges)
}

// Of the coatings in the sweeps, those that reflect the least and the most of one color. They tell
// the search why a plan was refused.
pub fn swept_extremes(design: Recipe, ranges: [Range], wavelength: Int) -> Extremes {
  require ranges.size == design.layers.size

  starts = sweeps.anchors(design, ranges, wavelength)
  var extremes = Extremes { dimmest: starts[0], brightest: starts[0] }
  var least = percent_reflected(starts[0], wavelength), most = least
  for anchor in starts {
    for at, range in ranges {
      if range.is_exact() { continue }
      var stack = copy anchor
      for nm in range.samples() {
        stack.films[at].nanometers = F64(nm)
        percent = percent_reflected(stack, wavelength)
        if percent < least { (least, extremes.dimmest) = (percent, stack) }
        if percent > most { (most, extremes.brightest) = (percent, stack) }
      }
    }
  }

  extremes
}
