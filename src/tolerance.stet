// Judges a coating whose thicknesses are only known to lie in ranges, one for each layer.
import ./optics { Stack }
import ./recipe { Recipe }
import ./thickness { Nm, Range }

// Whether every tested coating reflects every tested color within its band's limits.
pub fn is_met(design: Recipe, ranges: [Range]) -> Bool {
  require ranges.size == design.layers.size

  claim result == every band in design.tolerance {
    every wavelength in band.wavelengths() {
      every percent in tested_percents(design, ranges, wavelength) {
        band.min_percent <= percent <= band.max_percent
      }
    }
  }

  design.tolerance.all(band => band.wavelengths().all(wavelength => {
    tested_percents(design, ranges, wavelength).all(percent => band.allows(percent))
  }))
}

// What each tested coating reflects of one color. From each anchor, every uncertain layer is swept
// across its range in turn. Trying every combination would multiply the cost at each crash.
pub fn tested_percents(design: Recipe, ranges: [Range], wavelength: Int) -> List<F64> {
  require ranges.size == design.layers.size

  claim every anchor in anchors(design, ranges, wavelength) {
    covers_sweeps(result, anchor, ranges, wavelength)
  }

  anchors(design, ranges, wavelength).flat_map(anchor => sweep(anchor, ranges, wavelength))
}

// The anchor isn't left out, and nor is any sample of an uncertain layer.
spec fn covers_sweeps(percents: [F64], anchor: Stack, ranges: [Range], wavelength: Int) -> Bool {
  includes(percents, percent_reflected(anchor, wavelength)) and every at, range in ranges {
    range.is_exact() or every nm in range.samples() {
      includes(percents, percent_with(anchor, at, nm, wavelength))
    }
  }
}

spec fn includes(percents: [F64], wanted: F64) -> Bool {
  any percent in percents { identical(percent, wanted) }
}

fn sweep(anchor: Stack, ranges: [Range], wavelength: Int) -> List<F64> {
  claim covers_sweeps(result, anchor, ranges, wavelength)

  var percents: List<F64> = [percent_reflected(anchor, wavelength)]
  for at, range in ranges {
    if range.is_exact() { continue }
    percents.append(range.samples().map(nm => percent_with(anchor, at, nm, wavelength)))
  }

  percents
}

// The coating with each layer in the middle of its range, and the two with each layer at one end
// that reflect the most and the least of this color.
pub fn anchors(design: Recipe, ranges: [Range], wavelength: Int) -> List<Stack> {
  require ranges.size == design.layers.size

  // With no anchor, nothing would be tested, and any coating would pass.
  claim result.size > 0

  middle = design.stack(ranges.map(range => range.middle()))
  var corners = outline(middle, ranges, wavelength)
  if corners.is_empty() { return [middle] }
  corners.sort_by(corner => corner.percent)
  [middle, corners[0].stack, corners[corners.size - 1].stack]
}

type Corner { stack: Stack, percent: F64 }

// Each uncertain layer moves the reflected amplitude along a short line, so together they cover a
// polygon with two corners for each. Those are the only combinations of ends that can be extreme.
// The signs of the slopes aren't enough to pick one: where little is reflected, they can miss the
// brightest corner by a tenth.
fn outline(middle: Stack, ranges: [Range], wavelength: Int) -> List<Corner> {
  uncertain = List.filled_by(ranges.size, at => at).filter(at => not ranges[at].is_exact())
  pulls = middle.pulls(F64(wavelength))
  var corners = List<Corner>()
  for edge in uncertain {
    for side in [false, true] {
      var stack = copy middle
      for at in uncertain {
        is_high = pulls[at].is_left_of(pulls[edge]) == side
        stack.films[at].nanometers = F64(if is_high { ranges[at].high } else { ranges[at].low })
      }

      corners.push(Corner { percent: percent_reflected(stack, wavelength), stack })
    }
  }

  corners
}

pub fn percent_reflected(stack: Stack, wavelength: Int) -> F64 {
  // Rounding can lift a perfect mirror just above 1, which a limit of 100% mustn't refuse.
  share = stack.reflectance(F64(wavelength))
  if share > 1.0 { 100.0 } else { share * 100.0 }
}

fn percent_with(anchor: Stack, at: Int, nm: Nm, wavelength: Int) -> F64 {
  var stack = copy anchor
  stack.films[at].nanometers = F64(nm)
  percent_reflected(stack, wavelength)
}
