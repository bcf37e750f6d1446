// Samples the coatings that lie within some ranges, one for each layer, at one color.
//
// It starts from three of them, the anchors: the corner that reflects the least, the coating with
// each layer in the middle of its range, and the corner that reflects the most. A corner has each
// layer at one end of its range. From each anchor, every uncertain layer is then swept across its
// range in turn, while the others stay as they are.
import ./corners { is_corner }
import ./optics { Extremes, Film, Stack, is_between, percent_reflected, percents_keep_order }
import ./recipe { Recipe }
import ./thickness { Nm, Range }

// They're in that order, or there's just one if no layer is uncertain.
pub fn anchors(design: Recipe, ranges: [Range], wavelength: Int) -> List<Stack> {
  require ranges.size == design.layers.size

  claim result.size > 0
  claim is_corner(result[0], design, ranges) and is_corner(result[result.size - 1], design, ranges)
  claim every corner: Stack {
    if corners.are_all_tried(ranges) and is_corner(corner, design, ranges) {
      is_between(
        percent_reflected(corner, wavelength),
        percent_reflected(result[0], wavelength),
        percent_reflected(result[result.size - 1], wavelength),
      )
    }
  }

  claim ranges.all(range => range.is_exact())
    or identical(result[1], design.stack(ranges.map(range => range.middle())))

  extremes = corners.extremes(design, ranges, F64(wavelength))
  prove if ranges.all(range => range.is_exact()) { identical(extremes.dimmest, extremes.brightest) }

  prove every corner: Stack {
    if extremes.encloses(corner, F64(wavelength)) {
      is_between(
        percent_reflected(corner, wavelength),
        percent_reflected(extremes.dimmest, wavelength),
        percent_reflected(extremes.brightest, wavelength),
      )
    }
  } by {
    percents_keep_order(
      corner.reflectance(F64(wavelength)),
      extremes.dimmest.reflectance(F64(wavelength)),
      extremes.brightest.reflectance(F64(wavelength)),
    )
  }

  anchors_from(extremes, design, ranges)
}

pub fn anchors_from(extremes: Extremes, design: Recipe, ranges: [Range]) -> List<Stack> {
  if ranges.all(range => range.is_exact()) { return [extremes.brightest] }
  [extremes.dimmest, design.stack(ranges.map(range => range.middle())), extremes.brightest]
}

// What the anchors reflect, and every coating in their sweeps.
pub fn sampled_percents(design: Recipe, ranges: [Range], wavelength: Int) -> List<F64> {
  require ranges.size == design.layers.size

  claim every anchor in anchors(design, ranges, wavelength) {
    covers_sweeps(result, anchor, ranges, wavelength)
  }

  // So no corner reflects less than all of them, or more.
  claim every corner: Stack {
    if corners.are_all_tried(ranges) and is_corner(corner, design, ranges) {
      any least in result {
        any most in result {
          is_between(percent_reflected(corner, wavelength), least, most)
        }
      }
    }
  }

  anchors(design, ranges, wavelength).flat_map(anchor => sweep(anchor, ranges, wavelength))
}

// The anchor isn't left out, and nor is any sample of an uncertain layer.
spec fn covers_sweeps(percents: [F64], anchor: Stack, ranges: [Range], wavelength: Int) -> Bool {
  includes(percents, percent_reflected(anchor, wavelength)) and every at, range in ranges {
    range.low == range.high or every nm in range.samples() {
      includes(percents, percent_with(anchor, at, nm, wavelength))
    }
  }
}

pub spec fn includes(percents: [F64], wanted: F64) -> Bool {
  any percent in percents { identical(percent, wanted) }
}

fn sweep(anchor: Stack, ranges: [Range], wavelength: Int) -> List<F64> {
  claim covers_sweeps(result, anchor, ranges, wavelength)

  var percents: List<F64> = [percent_reflected(anchor, wavelength)]
  for at, range in ranges {
    if range.is_exact() { continue }
    percents.append(range.samples().map(nm => percent_with(anchor, at, nm, wavelength)))
  }

  percents
}

fn percent_with(anchor: Stack, at: Int, nm: Nm, wavelength: Int) -> F64 {
  require 0 <= at < anchor.films.size

  // It's the anchor, with just that layer at that thickness.
  claim every swept: Stack {
    if identical(swept.glass_index, anchor.glass_index)
        and identical(swept.films, anchor.films.with_item_at(at, Film {
          ..anchor.films[at],
          nanometers: F64(nm),
        })) {
      identical(result, percent_reflected(swept, wavelength))
    }
  }

  var stack = copy anchor
  stack.films[at].nanometers = F64(nm)
  percent_reflected(stack, wavelength)
}
