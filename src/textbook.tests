// A plain model of reflection, by the characteristic matrices of the textbooks. It shares no code
// and no method with the optics module.
import math { tau }
import random
import ./recipe { Recipe }
import ./thickness { Range }

// Each film is an index and a thickness in nanometers, from the glass outward.
pub fn reflectance(glass_index: F64, films: [(F64, F64)], wavelength: F64) -> F64 {
  // The electric field is e + i ei, and the magnetic field is h + i hi.
  var e = 1.0, ei = 0.0, h = glass_index, hi = 0.0
  for (index, nanometers) in films {
    phase = tau * index * nanometers / wavelength
    (cos, sin) = (phase.cos(), phase.sin())
    (e, ei, h, hi) = (
      cos * e - sin * hi / index,
      cos * ei + sin * h / index,
      cos * h - sin * ei * index,
      cos * hi + sin * e * index,
    )
  }

  ((e - h).powi(2) + (ei - hi).powi(2)) / ((e + h).powi(2) + (ei + hi).powi(2))
}

pub fn percent(design: Recipe, nanometers: [F64], wavelength: Int) -> F64 {
  var films = List<(F64, F64)>()
  for at, layer in design.layers {
    films.push((design.materials[layer.material].index, nanometers[at]))
  }

  100.0 * reflectance(design.glass_index, films, F64(wavelength))
}

// What's reflected at every combination of the ends of the ranges.
pub fn corner_percents(design: Recipe, ranges: [Range], wavelength: Int) -> List<F64> {
  List.filled_by(1 << ranges.size, corner => {
    nanometers = List.filled_by(ranges.size, at => {
      F64(if ((corner >> at) & 1) == 1 { ranges[at].high } else { ranges[at].low })
    })

    percent(design, nanometers, wavelength)
  })
}

// Whether one lens, with exactly these thicknesses, is good.
pub fn is_in_tolerance(design: Recipe, nanometers: [F64]) -> Bool {
  for band in design.tolerance {
    for wavelength in band.from_nm..=band.to_nm {
      if (wavelength - band.from_nm) % band.step_nm != 0 and wavelength != band.to_nm { continue }
      reflected = percent(design, nanometers, wavelength)
      if not (band.min_percent <= reflected <= band.max_percent) { return false }
    }
  }

  true
}

pub table Aim | sign: F64 {
  least       | -1.0
  most        | 1.0
}

// Looks for the least or the most that's reflected within the ranges. It returns what some coating
// there does reflect, so it may fall short of the truth, and can't overshoot it. Each of its tries
// starts at random, and improves one layer at a time.
pub fn search(design: Recipe, ranges: [Range], wavelength: Int, aim: Aim, tries: Int) -> F64 {
  var rng = random.new(1), best = -F64.infinity()
  for _ in 0..tries {
    var nanometers = ranges.map(range => between(range, (3.0 * rng.float() - 1.0).clamp(0.0, 1.0)))
    var reached = aim.sign * percent(design, nanometers, wavelength)
    for _ in 0..100 {
      before = reached
      for at, range in ranges {
        if range.is_exact() { continue }
        reached = aim.sign * settle(design, edit nanometers, at, range, wavelength, aim)
      }

      if reached - before < 1e-7 { break }
    }

    best = max(best, reached)
  }

  aim.sign * best
}

// The same for two uncertain layers, but exhaustive. It scans the first, and closes in on each
// peak.
pub fn scan(design: Recipe, ranges: [Range], layers: (Int, Int), wavelength: Int, aim: Aim) -> F64 {
  heights =
    List.filled_by(201, at => height(design, ranges, layers, F64(at) / 200.0, wavelength, aim))
  var best = -F64.infinity()
  for at, reached in heights {
    if reached < heights[max(at - 1, 0)] or reached < heights[min(at + 1, 200)] { continue }
    var peak = F64(at) / 200.0, top = reached
    for halvings in 1..10 {
      for step in [-0.005, 0.005] {
        share = (peak + step * 0.5.powi(halvings)).clamp(0.0, 1.0)
        next = height(design, ranges, layers, share, wavelength, aim)
        if next > top { (peak, top) = (share, next) }
      }
    }

    best = max(best, top)
  }

  aim.sign * best
}

// How well the second layer can do, with the first this far through its range.
fn height(
  design: Recipe,
  ranges: [Range],
  layers: (Int, Int),
  share: F64,
  wavelength: Int,
  aim: Aim,
) -> F64 {
  var nanometers = ranges.map(range => F64(range.low))
  nanometers[layers.0] = between(ranges[layers.0], share)
  aim.sign * settle(design, edit nanometers, layers.1, ranges[layers.1], wavelength, aim)
}

fn between(range: Range, share: F64) -> F64 { F64(range.low) + share * F64(range.high - range.low) }

// Moves one layer to its best thickness, and returns what's reflected then. One over the
// transmitted share is a sine wave in that thickness, so the best is at an end or at a crest.
fn settle(
  design: Recipe,
  edit nanometers: List<F64>,
  at: Int,
  range: Range,
  wavelength: Int,
  aim: Aim,
) -> F64 {
  period = F64(wavelength) / (2.0 * design.materials[design.layers[at].material].index)
  wave = List.filled_by(4, quarter => {
    nanometers[at] = F64(range.low) + period * F64(quarter) / 4.0
    aim.sign / (100.0 - percent(design, nanometers, wavelength))
  })

  crest =
    F64(range.low) + period * ((wave[1] - wave[3]).atan2(wave[0] - wave[2]) / tau).floor_mod(1.0)
  best = [F64(range.low), F64(range.high), crest].filter(nm => nm <= F64(range.high)).max_by(nm => {
    nanometers[at] = nm
    aim.sign * percent(design, nanometers, wavelength)
  }) else panic("a range has ends")

  nanometers[at] = best
  percent(design, nanometers, wavelength)
}
