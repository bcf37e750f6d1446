// A plain model of reflection, by the characteristic matrices of the textbooks. It shares no code
// and no method with the optics module.
import math { tau }

// Each film is an index and a thickness in nanometers, from the glass outward.
pub fn reflectance(glass_index: F64, films: [(F64, F64)], wavelength: F64) -> F64 {
  // The electric field is e + i ei, and the magnetic field is h + i hi.
  var e = 1.0, ei = 0.0, h = glass_index, hi = 0.0
  for (index, nanometers) in films {
    phase = tau * index * nanometers / wavelength
    (cos, sin) = (phase.cos(), phase.sin())
    (e, ei, h, hi) = (
      cos * e - sin * hi / index,
      cos * ei + sin * h / index,
      cos * h - sin * ei * index,
      cos * hi + sin * e * index,
    )
  }

  ((e - h).powi(2) + (ei - hi).powi(2)) / ((e + h).powi(2) + (ei + hi).powi(2))
}
