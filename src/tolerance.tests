import ./recipe { Band }
import ./report
import ./samples
import ./textbook
import ./thickness { Nm }

// One film that reflects nothing at 600 nm when it's 100 nm thick, and 14.8% at 0 and 200 nm.
fn single_film(band: Band) -> Recipe {
  design = samples.parsed("""
    \{"glass_index": 2.25, "materials": \{"A": \{"index": 1.5, "nm_per_second": 1}},
     "layers": [\{"material": "A", "nm": 100}], "tolerance": [\{"from_nm": 600, "to_nm": 600}]}
    """)

  Recipe { ..design, tolerance: [band] }
}

test "the example meets its tolerance, but not with a layer that may be 5 nm out" {
  design = samples.antireflection()
  var ranges = design.as_designed()
  expect is_met(design, ranges)
  ranges[2].high += 5
  expect not is_met(design, ranges)
}

test "one color in a later band is enough to fail" {
  var design = samples.antireflection()
  design.tolerance.push(Band { from_nm: 600, to_nm: 720, step_nm: 50, max_percent: 0.15 })
  expect not is_met(design, design.as_designed())
}

test "a range fails if only a thickness inside it does" {
  design = single_film(Band { from_nm: 600, to_nm: 600, min_percent: 0.01 })
  for nm in [Nm(90), 115, 140] { expect is_met(design, [Range.exactly(nm)]) }

  expect not is_met(design, [Range { low: 90, high: 140 }])
}

test "either end of a range can fail it" {
  design = single_film(Band { from_nm: 600, to_nm: 600, max_percent: 0.1 })
  expect is_met(design, [Range { low: 96, high: 104 }])
  expect not is_met(design, [Range { low: 95, high: 104 }])
  expect not is_met(design, [Range { low: 96, high: 105 }])
}

test "a perfect mirror is within a limit of 100%" {
  var design = single_film(Band { from_nm: 590, to_nm: 610, step_nm: 1, min_percent: 99.0 })
  design.materials["B"] = recipe.Material { index: 3.0, nm_per_second: 1 }
  for _ in 0..60 {
    design.layers.push(recipe.Layer { material: "B", nm: 50 })
    design.layers.push(recipe.Layer { material: "A", nm: 100 })
  }

  expect is_met(design, design.as_designed())
}

// What the example reflects at every combination of the ends of its six ranges.
fn corner_percents(ranges: [Range], wavelength: Int) -> List<F64> {
  textbook.corner_percents(samples.antireflection(), ranges, wavelength)
}

type LayerIndex = Int where 0 <= it < 6

test "every combination of the ends of two ranges is tested" (
  doubts: [(LayerIndex, u8); 2],
  color: u8,
) {
  design = samples.antireflection()
  var ranges = design.as_designed()
  for (at, width) in doubts { ranges[at].high += Nm.units(Int(width) * 20) }

  tested = tested_percents(design, ranges, 420 + Int(color))
  for corner in corner_percents(ranges, 420 + Int(color)) {
    expect tested.any(percent => (percent - corner).abs() < 1e-9)
  }
}

test "with every layer in doubt, the brightest of the 64 combinations is still found" {
  design = samples.antireflection()
  doubt = each(Nm.units(300), Nm(1), Nm(3))
  ranges = design.layers.map(layer => Range { low: layer.nm - doubt, high: layer.nm + doubt })
  for wavelength in design.tolerance[0].wavelengths() {
    tested = tested_percents(design, ranges, wavelength)
    for corner in corner_percents(ranges, wavelength) {
      expect tested.any(percent => percent > corner - 1e-9)
    }
  }
}

test "where a coating reflects strongly, the dimmest combination is found too" {
  design = samples.antireflection()
  quarter_waves = [Nm(58), 94, 58, 94, 58, 10]
  ranges = quarter_waves.map(nm => Range { low: nm - 1, high: nm + 1 })
  for wavelength in 450..=700 by 10 {
    tested = tested_percents(design, ranges, wavelength)
    for corner in corner_percents(ranges, wavelength) {
      expect tested.any(percent => percent < corner + 1e-9)
    }
  }
}

// These ranges are wide enough to bend. The brightest corner reflects 21.8027% at 531 nm, and was
// once taken to be one that reflects 21.5758%.
test "three wide ranges fail if one combination of their ends does" {
  var design = samples.of_indexes(1.58, [2.103, 1.999, 1.999, 2.285, 1.999])
  design.tolerance = [
    Band { from_nm: 531, to_nm: 561, step_nm: 20, min_percent: 11.232, max_percent: 21.744 },
  ]

  ranges = [
    Range { low: 85.546, high: 98.674 },
    Range { low: 86.034, high: 101.45 },
    Range { low: 89.852, high: 112.383 },
    Range.exactly(118.586),
    Range.exactly(53.797),
  ]

  expect not textbook.is_in_tolerance(design, [85.546, 101.45, 89.852, 118.586, 53.797])
  expect not is_met(design, ranges)
  expect tested_percents(design, ranges, 531).any(percent => percent.to_fixed(4) == "21.8027")

  // The sweeps from that corner find the brightest coating that's anywhere in the ranges.
  expect report.spectrum(design, ranges).text.lines()[1].contains(" to 21.8392 ")
  design.tolerance[0].max_percent = 21.84
  expect is_met(design, ranges)
}

// Each layer has an index from 1.3 to 2.6, and a range that starts below 256 nm and is up to 32 nm
// wide.
type Doubts = List<(u8, u8, u8)> where 1 <= it.size <= 6

test "whatever the films and their ranges, the dimmest and brightest ends are tested" (
  doubts: Doubts,
  color: u8,
) {
  design = samples.of_indexes(1.52, doubts.map(((index, _, _)) => 1.3 + F64(index) / 200.0))
  ranges = doubts.map(((_, low, width)) => {
    Range { low: Nm(1) * Int(low), high: Nm(1) * Int(low) + Nm.units(Int(width) * 125) }
  })

  tested = tested_percents(design, ranges, 420 + Int(color))
  percents = textbook.corner_percents(design, ranges, 420 + Int(color)).sorted_by(each => each)
  for wanted in [percents[0], percents[percents.size - 1]] {
    expect tested.any(percent => (percent - wanted).abs() < 1e-9)
  }
}

// The figures take in whatever the textbook's search finds, and a limit that it breaks isn't met.
fn check_against_search(design: Recipe, ranges: [Range]) {
  tested = tested_percents(design, ranges, 550)
  least = textbook.search(design, ranges, 550, :least, tries: 3) + 1e-9
  most = textbook.search(design, ranges, 550, :most, tries: 3) - 1e-9
  expect tested.any(percent => percent <= least) and tested.any(percent => percent >= most)

  var strict = copy design
  strict.tolerance = [Band { from_nm: 550, to_nm: 550, min_percent: least }]
  expect not is_met(strict, ranges)
  strict.tolerance = [Band { from_nm: 550, to_nm: 550, max_percent: most }]
  expect not is_met(strict, ranges)
}

type FewLayers = Int where 1 <= it <= 8

test "nothing within the ranges is outside the figures, or passes a limit that it breaks" (
  seed: u64,
  layers: FewLayers,
  widest: u8,
) {
  (design, ranges) = samples.doubtful(seed, layers, Nm.units(1000 + 200 * Int(widest)))
  check_against_search(design, ranges)
}

type ManyLayers = Int where 13 <= it <= 20

test "the same holds with too many uncertain layers to try every combination of their ends" (
  seed: u64,
  layers: ManyLayers,
  widest: u8,
) {
  (design, ranges) = samples.doubtful(seed, layers, Nm.units(1000 + 60 * Int(widest)))
  check_against_search(design, ranges)
}

test "the table that's shown gives the same verdict" (seed: u64, layers: FewLayers, limit: u8) {
  (design, ranges) = samples.doubtful(seed, layers, 5)
  floor = Band { from_nm: 540, to_nm: 560, step_nm: 10, min_percent: F64(limit) / 8.0 }
  ceiling = Band { from_nm: 600, to_nm: 600, max_percent: 1.0 + F64(limit) / 4.0 }
  limited = Recipe { ..design, tolerance: [floor, ceiling] }
  expect report.spectrum(limited, ranges).passes == is_met(limited, ranges)
}
