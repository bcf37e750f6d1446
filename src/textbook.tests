// A plain model of reflection, by the characteristic matrices of the textbooks. It shares no code
// and no method with the optics module.
import math { tau }
import ./recipe { Recipe }
import ./thickness { Range }

// Each film is an index and a thickness in nanometers, from the glass outward.
pub fn reflectance(glass_index: F64, films: [(F64, F64)], wavelength: F64) -> F64 {
  // The electric field is e + i ei, and the magnetic field is h + i hi.
  var e = 1.0, ei = 0.0, h = glass_index, hi = 0.0
  for (index, nanometers) in films {
    phase = tau * index * nanometers / wavelength
    (cos, sin) = (phase.cos(), phase.sin())
    (e, ei, h, hi) = (
      cos * e - sin * hi / index,
      cos * ei + sin * h / index,
      cos * h - sin * ei * index,
      cos * hi + sin * e * index,
    )
  }

  ((e - h).powi(2) + (ei - hi).powi(2)) / ((e + h).powi(2) + (ei + hi).powi(2))
}

pub fn percent(design: Recipe, nanometers: [F64], wavelength: Int) -> F64 {
  var films = List<(F64, F64)>()
  for at, layer in design.layers {
    films.push((design.materials[layer.material].index, nanometers[at]))
  }

  100.0 * reflectance(design.glass_index, films, F64(wavelength))
}

// What's reflected at every combination of the ends of the ranges.
pub fn corner_percents(design: Recipe, ranges: [Range], wavelength: Int) -> List<F64> {
  List.filled_by(1 << ranges.size, corner => {
    nanometers = List.filled_by(ranges.size, at => {
      F64(if ((corner >> at) & 1) == 1 { ranges[at].high } else { ranges[at].low })
    })

    percent(design, nanometers, wavelength)
  })
}

// Whether one lens, with exactly these thicknesses, is good.
pub fn is_in_tolerance(design: Recipe, nanometers: [F64]) -> Bool {
  for band in design.tolerance {
    for wavelength in band.from_nm..=band.to_nm {
      if (wavelength - band.from_nm) % band.step_nm != 0 and wavelength != band.to_nm { continue }
      reflected = percent(design, nanometers, wavelength)
      if not (band.min_percent <= reflected <= band.max_percent) { return false }
    }
  }

  true
}
