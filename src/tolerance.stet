// Judges a coating whose thicknesses are only known to lie in ranges, one for each layer. For each
// color it tests two bounds on what any of those coatings reflects, and a sample of the coatings.
import ./corners { is_corner }
import ./optics { Stack, as_percent, percent_reflected }
import ./recipe { Recipe }
import ./sweeps { includes, sampled_percents }
import ./thickness { Range }

// Whether every coating within the ranges is shown to reflect every tested color within its band's
// limits.
pub fn is_met(design: Recipe, ranges: [Range]) -> Bool {
  require ranges.size == design.layers.size

  claim result == every band in design.tolerance {
    every wavelength in band.wavelengths() {
      every percent in tested_percents(design, ranges, wavelength) {
        band.min_percent <= percent <= band.max_percent
      }
    }
  }

  // So both bounds are within the limits.
  claim if result {
    every band in design.tolerance {
      every wavelength in band.wavelengths() {
        band.min_percent <= percent_bounds(design, ranges, wavelength).least
          and percent_bounds(design, ranges, wavelength).most <= band.max_percent
      }
    }
  }

  // With up to 12 uncertain layers, a coating that passes is good at every combination of their
  // ends.
  claim every corner: Stack {
    if result and corners.are_all_tried(ranges) and is_corner(corner, design, ranges) {
      every band in design.tolerance {
        every wavelength in band.wavelengths() {
          band.min_percent <= percent_reflected(corner, wavelength) <= band.max_percent
        }
      }
    }
  }

  design.tolerance.all(band => band.wavelengths().all(wavelength => {
    tested_percents(design, ranges, wavelength).all(percent => band.allows(percent))
  }))
}

pub data PercentBounds { least: F64, most: F64 }

// No coating within the ranges reflects a smaller percentage of this color, or a greater one.
pub fn percent_bounds(design: Recipe, ranges: [Range], wavelength: Int) -> PercentBounds {
  require ranges.size == design.layers.size

  thinnest = design.stack(ranges.map(range => F64(range.low)))
  if ranges.all(range => range.is_exact()) {
    percent = percent_reflected(thinnest, wavelength)
    return PercentBounds { least: percent, most: percent }
  }

  extra = ranges.map(range => F64(range.high - range.low))
  PercentBounds {
    least: as_percent(thinnest.least_reflectance(extra, F64(wavelength))),
    most: as_percent(thinnest.most_reflectance(extra, F64(wavelength))),
  }
}

// The percentages of one color that have to be within its band. The samples are within the bounds,
// but for rounding. The prover can't show that, so they're tested too, and what's proved of them
// doesn't rest on the bounds.
pub fn tested_percents(design: Recipe, ranges: [Range], wavelength: Int) -> List<F64> {
  require ranges.size == design.layers.size

  // No sample is left out.
  claim every percent in sampled_percents(design, ranges, wavelength) { includes(result, percent) }

  PercentBounds { least, most } = percent_bounds(design, ranges, wavelength)
  sampled_percents(design, ranges, wavelength) + [least, most]
}
