// Judges a coating whose thicknesses are only known to lie in ranges, one for each layer.
import ./corners { is_corner }
import ./optics { Extremes, Film, Stack, is_between }
import ./recipe { Recipe }
import ./thickness { Nm, Range }

// Whether every coating within the ranges is shown to reflect every tested color within its band's
// limits.
pub fn is_met(design: Recipe, ranges: [Range]) -> Bool {
  require ranges.size == design.layers.size

  claim result == every band in design.tolerance {
    every wavelength in band.wavelengths() {
      every percent in tested_percents(design, ranges, wavelength) {
        band.min_percent <= percent <= band.max_percent
      }
    }
  }

  // So both bounds are within the limits.
  claim if result {
    every band in design.tolerance {
      every wavelength in band.wavelengths() {
        band.min_percent <= bounds(design, ranges, wavelength).least
          and bounds(design, ranges, wavelength).most <= band.max_percent
      }
    }
  }

  // With up to 12 uncertain layers, a coating that passes is good at every combination of their
  // ends.
  claim every corner: Stack {
    if result and corners.are_all_tried(ranges) and is_corner(corner, design, ranges) {
      every band in design.tolerance {
        every wavelength in band.wavelengths() {
          band.min_percent <= percent_reflected(corner, wavelength) <= band.max_percent
        }
      }
    }
  }

  design.tolerance.all(band => band.wavelengths().all(wavelength => {
    tested_percents(design, ranges, wavelength).all(percent => band.allows(percent))
  }))
}

pub data Bounds { least: F64, most: F64 }

// No coating within the ranges reflects a smaller percentage of this color, or a greater one.
pub fn bounds(design: Recipe, ranges: [Range], wavelength: Int) -> Bounds {
  require ranges.size == design.layers.size

  thinnest = design.stack(ranges.map(range => F64(range.low)))
  if ranges.all(range => range.is_exact()) {
    percent = percent_reflected(thinnest, wavelength)
    return Bounds { least: percent, most: percent }
  }

  extra = ranges.map(range => F64(range.high - range.low))
  Bounds {
    least: as_percent(thinnest.least_reflectance(extra, F64(wavelength))),
    most: as_percent(thinnest.most_reflectance(extra, F64(wavelength))),
  }
}

// The percentages of one color that have to be within its band. The samples are within the bounds,
// but for rounding. The prover can't show that, so they're tested too, and what's proved of them
// doesn't rest on the bounds.
pub fn tested_percents(design: Recipe, ranges: [Range], wavelength: Int) -> List<F64> {
  require ranges.size == design.layers.size

  // No sample is left out.
  claim every percent in sampled_percents(design, ranges, wavelength) { includes(result, percent) }

  Bounds { least, most } = bounds(design, ranges, wavelength)
  sampled_percents(design, ranges, wavelength) + [least, most]
}

// What some coatings reflect of one color. From each anchor, every uncertain layer is swept across
// its range in turn.
fn sampled_percents(design: Recipe, ranges: [Range], wavelength: Int) -> List<F64> {
  require ranges.size == design.layers.size

  claim every anchor in anchors(design, ranges, wavelength) {
    covers_sweeps(result, anchor, ranges, wavelength)
  }

  // So no corner reflects less than all of them, or more.
  claim every corner: Stack {
    if corners.are_all_tried(ranges) and is_corner(corner, design, ranges) {
      any least in result {
        any most in result {
          is_between(percent_reflected(corner, wavelength), least, most)
        }
      }
    }
  }

  anchors(design, ranges, wavelength).flat_map(anchor => sweep(anchor, ranges, wavelength))
}

// The anchor isn't left out, and nor is any sample of an uncertain layer.
spec fn covers_sweeps(percents: [F64], anchor: Stack, ranges: [Range], wavelength: Int) -> Bool {
  includes(percents, percent_reflected(anchor, wavelength)) and every at, range in ranges {
    range.low == range.high or every nm in range.samples() {
      includes(percents, percent_with(anchor, at, nm, wavelength))
    }
  }
}

spec fn includes(percents: [F64], wanted: F64) -> Bool {
  any percent in percents { identical(percent, wanted) }
}

fn sweep(anchor: Stack, ranges: [Range], wavelength: Int) -> List<F64> {
  claim covers_sweeps(result, anchor, ranges, wavelength)

  var percents: List<F64> = [percent_reflected(anchor, wavelength)]
  for at, range in ranges {
    if range.is_exact() { continue }
    percents.append(range.samples().map(nm => percent_with(anchor, at, nm, wavelength)))
  }

  percents
}

// The corner that reflects the least of this color, the coating with each layer in the middle of
// its range, and the corner that reflects the most.
fn anchors(design: Recipe, ranges: [Range], wavelength: Int) -> List<Stack> {
  require ranges.size == design.layers.size

  claim result.size > 0
  claim is_corner(result[0], design, ranges) and is_corner(result[result.size - 1], design, ranges)
  claim every corner: Stack {
    if corners.are_all_tried(ranges) and is_corner(corner, design, ranges) {
      is_between(
        percent_reflected(corner, wavelength),
        percent_reflected(result[0], wavelength),
        percent_reflected(result[result.size - 1], wavelength),
      )
    }
  }

  claim ranges.all(range => range.is_exact())
    or identical(result[1], design.stack(ranges.map(range => range.middle())))

  extremes = corners.extremes(design, ranges, F64(wavelength))
  prove if ranges.all(range => range.is_exact()) { identical(extremes.dimmest, extremes.brightest) }

  prove every corner: Stack {
    if extremes.encloses(corner, F64(wavelength)) {
      is_between(
        percent_reflected(corner, wavelength),
        percent_reflected(extremes.dimmest, wavelength),
        percent_reflected(extremes.brightest, wavelength),
      )
    }
  } by {
    percents_keep_order(
      corner.reflectance(F64(wavelength)),
      extremes.dimmest.reflectance(F64(wavelength)),
      extremes.brightest.reflectance(F64(wavelength)),
    )
  }

  around(extremes, design, ranges)
}

// Of the coatings in the sweeps, those that reflect the least and the most of one color. They tell
// the search why a plan was refused.
pub fn swept_extremes(design: Recipe, ranges: [Range], wavelength: Int) -> Extremes {
  require ranges.size == design.layers.size

  starts = anchors(design, ranges, wavelength)
  var extremes = Extremes { dimmest: starts[0], brightest: starts[0] }
  var least = percent_reflected(starts[0], wavelength), most = least
  for anchor in starts {
    for at, range in ranges {
      if range.is_exact() { continue }
      var stack = copy anchor
      for nm in range.samples() {
        stack.films[at].nanometers = F64(nm)
        percent = percent_reflected(stack, wavelength)
        if percent < least { (least, extremes.dimmest) = (percent, stack) }
        if percent > most { (most, extremes.brightest) = (percent, stack) }
      }
    }
  }

  extremes
}

// What the search steers by. Its corners may not be the extreme ones.
pub fn rough_anchors(design: Recipe, ranges: [Range], wavelength: Int) -> List<Stack> {
  around(corners.rough_extremes(design, ranges, F64(wavelength)), design, ranges)
}

fn around(extremes: Extremes, design: Recipe, ranges: [Range]) -> List<Stack> {
  if ranges.all(range => range.is_exact()) { return [extremes.brightest] }
  [extremes.dimmest, design.stack(ranges.map(range => range.middle())), extremes.brightest]
}

pub fn percent_reflected(stack: Stack, wavelength: Int) -> F64 {
  as_percent(stack.reflectance(F64(wavelength)))
}

// Rounding can lift a perfect mirror just above 1, which a limit of 100% mustn't refuse.
fn as_percent(share: F64) -> F64 {
  if share > 1.0 { 100.0 } else { share * 100.0 }
}

proof fn percents_keep_order(share: F64, least: F64, most: F64) {
  require is_between(share, least, most)

  claim is_between(as_percent(share), as_percent(least), as_percent(most))
}

fn percent_with(anchor: Stack, at: Int, nm: Nm, wavelength: Int) -> F64 {
  require 0 <= at < anchor.films.size

  // It's the anchor, with just that layer at that thickness.
  claim every swept: Stack {
    if identical(swept.glass_index, anchor.glass_index)
        and identical(swept.films, anchor.films.with_item_at(at, Film {
          ..anchor.films[at],
          nanometers: F64(nm),
        })) {
      identical(result, percent_reflected(swept, wavelength))
    }
  }

  var stack = copy anchor
  stack.films[at].nanometers = F64(nm)
  percent_reflected(stack, wavelength)
}
