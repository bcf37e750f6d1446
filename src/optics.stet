// How much light a stack of thin films reflects. The light comes straight down from the air, and
// the films absorb none of it.
import math { tau }

pub data Film { index: F64, nanometers: F64 }

// The films are in the order that they were deposited, so the first lies on the glass.
pub data Stack { glass_index: F64, films: List<Film> }

const air_index = 1.0

// Returns the share of the light that's reflected, from 0 to 1.
//
// This carries the reflected amplitude outward from the glass (Rouard's method). The amplitude
// stays below 1, whereas the usual product of matrices overflows in a deep mirror.
pub fn Stack.reflectance(self, wavelength: F64) -> F64 {
  var amplitude = Complex.real(fresnel(@index_at(0), @glass_index))
  for at, film in @films {
    inside = amplitude.times(round_trip(film, wavelength))
    amplitude = cross_surface(@top_surface(at), inside)
  }

  amplitude.norm_squared()
}

// Returns, for each film, how much the reflectance rises for each nanometer that's added to it.
pub fn Stack.slopes(self, wavelength: F64) -> List<F64> {
  var amplitude = Complex.real(fresnel(@index_at(0), @glass_index))
  var insides = List<Complex>()
  for at, film in @films {
    inside = amplitude.times(round_trip(film, wavelength))
    insides.push(inside)
    amplitude = cross_surface(@top_surface(at), inside)
  }

  // The chain rule, from the air back to the glass. A small change to the amplitude at this depth
  // changes the reflectance by the real part of its product with `gain`.
  var gain = Complex { re: 2.0 * amplitude.re, im: -2.0 * amplitude.im }
  var slopes = List.filled(@films.size, 0.0)
  for at, film in reverse @films {
    gain = gain.times(cross_surface_slope(@top_surface(at), insides[at]))
    slopes[at] = gain.times(insides[at]).im * phase_per_nanometer(film, wavelength)
    gain = gain.times(round_trip(film, wavelength))
  }

  slopes
}

// Above the last film is the air.
fn Stack.index_at(self, at: Int) -> F64 {
  if at < @films.size { @films[at].index } else { air_index }
}

fn Stack.top_surface(self, at: Int) -> F64 { fresnel(@index_at(at + 1), @films[at].index) }

// The amplitude that a bare surface between two materials reflects.
fn fresnel(outer_index: F64, inner_index: F64) -> F64 {
  (outer_index - inner_index) / (outer_index + inner_index)
}

fn phase_per_nanometer(film: Film, wavelength: F64) -> F64 { 2.0 * tau * film.index / wavelength }

// The delay of light that crosses a film and comes back.
fn round_trip(film: Film, wavelength: F64) -> Complex {
  phase = phase_per_nanometer(film, wavelength) * film.nanometers
  Complex { re: phase.cos(), im: -phase.sin() }
}

// The amplitude just above a surface, given the one just below it.
fn cross_surface(surface: F64, inside: Complex) -> Complex {
  Complex { re: surface + inside.re, im: inside.im }.over(echoes(surface, inside))
}

// The derivative of `cross_surface` with respect to `inside`.
fn cross_surface_slope(surface: F64, inside: Complex) -> Complex {
  divisor = echoes(surface, inside)
  Complex.real(1.0 - surface * surface).over(divisor.times(divisor))
}

// Dividing by this adds up the light that bounces back and forth below a surface.
fn echoes(surface: F64, inside: Complex) -> Complex {
  Complex { re: 1.0 + surface * inside.re, im: surface * inside.im }
}

type Complex { re: F64, im: F64 }

fn Complex.real(re: F64) -> Complex { Complex { re, im: 0.0 } }

fn Complex.norm_squared(self) -> F64 { @re * @re + @im * @im }

fn Complex.times(self, other: Complex) -> Complex {
  Complex { re: @re * other.re - @im * other.im, im: @re * other.im + @im * other.re }
}

fn Complex.over(self, divisor: Complex) -> Complex {
  scale = 1.0 / divisor.norm_squared()
  @times(Complex { re: divisor.re * scale, im: -divisor.im * scale })
}
