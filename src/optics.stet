// How much light a stack of thin films reflects. The light comes straight down from the air, and
// the films absorb none of it.
part bounds, variants

import math { tau }
import ./complex { Complex }

pub data Film { index: F64, nanometers: F64 }

// The films are in the order that they were deposited, so the first lies on the glass.
pub data Stack { glass_index: F64, films: List<Film> }

const air_index = 1.0

// Returns the share of the light that's reflected, from 0 to 1.
//
// This carries the reflected amplitude outward from the glass (Rouard's method). The amplitude
// stays below 1, whereas the usual product of matrices overflows in a deep mirror.
pub fn Stack.reflectance(self, wavelength: F64) -> F64 {
  claim identical(result, @amplitude_above(@films.size, wavelength).norm_squared())

  var amplitude = Complex.real(fresnel(@index_at(0), @glass_index))
  for at, film in @films {
    invariant identical(amplitude, @amplitude_above(at, wavelength))

    inside = amplitude * round_trip(film, wavelength)
    amplitude = cross_surface(@top_surface(at), inside)
  }

  amplitude.norm_squared()
}

// The amplitude just above the lowest `count` films.
spec fn Stack.amplitude_above(self, count: Int, wavelength: F64) -> Complex {
  if count <= 0 or count > @films.size { return Complex.real(fresnel(@index_at(0), @glass_index)) }

  inside = @amplitude_above(count - 1, wavelength) * round_trip(@films[count - 1], wavelength)
  cross_surface(@top_surface(count - 1), inside)
}

// Returns, for each film, how much the reflectance rises for each nanometer that's added to it.
pub fn Stack.slopes(self, wavelength: F64) -> List<F64> {
  (amplitude, pulls) = @amplitude_and_pulls(wavelength)
  pulls.map(pull => 2.0 * amplitude.dot(pull))
}

// Returns, for each film, how far and which way an added nanometer moves the reflected amplitude.
pub fn Stack.pulls(self, wavelength: F64) -> List<Complex> { @amplitude_and_pulls(wavelength).1 }

fn Stack.amplitude_and_pulls(self, wavelength: F64) -> (Complex, List<Complex>) {
  var amplitude = Complex.real(fresnel(@index_at(0), @glass_index))
  var insides = List<Complex>()
  for at, film in @films {
    inside = amplitude * round_trip(film, wavelength)
    insides.push(inside)
    amplitude = cross_surface(@top_surface(at), inside)
  }

  // The chain rule, from the air back to the glass. A small change to the amplitude at this depth
  // reaches the air multiplied by `gain`.
  var gain = Complex.real(1.0), pulls = List.filled(@films.size, Complex.real(0.0))
  for at, film in reverse @films {
    gain = gain * cross_surface_slope(@top_surface(at), insides[at])
    turn = Complex { re: 0.0, im: -phase_per_nanometer(film, wavelength) }
    pulls[at] = gain * insides[at] * turn
    gain = gain * round_trip(film, wavelength)
  }

  (amplitude, pulls)
}

// Above the last film is the air.
fn Stack.index_at(self, at: Int) -> F64 {
  if at < @films.size { @films[at].index } else { air_index }
}

fn Stack.top_surface(self, at: Int) -> F64 { fresnel(@index_at(at + 1), @films[at].index) }

// The amplitude that a bare surface between two materials reflects.
fn fresnel(outer_index: F64, inner_index: F64) -> F64 {
  (outer_index - inner_index) / (outer_index + inner_index)
}

fn phase_per_nanometer(film: Film, wavelength: F64) -> F64 { 2.0 * tau * film.index / wavelength }

// The delay of light that crosses a film and comes back.
fn round_trip(film: Film, wavelength: F64) -> Complex {
  Complex.clockwise(phase_per_nanometer(film, wavelength) * film.nanometers)
}

// The amplitude just above a surface, given the one just below it.
fn cross_surface(surface: F64, inside: Complex) -> Complex {
  Complex { re: surface + inside.re, im: inside.im } / echoes(surface, inside)
}

// The derivative of `cross_surface` with respect to `inside`.
fn cross_surface_slope(surface: F64, inside: Complex) -> Complex {
  divisor = echoes(surface, inside)
  Complex.real(1.0 - surface * surface) / (divisor * divisor)
}

// Dividing by this adds up the light that bounces back and forth below a surface.
fn echoes(surface: F64, inside: Complex) -> Complex {
  Complex { re: 1.0 + surface * inside.re, im: surface * inside.im }
}

pub fn percent_reflected(stack: Stack, wavelength: Int) -> F64 {
  as_percent(stack.reflectance(F64(wavelength)))
}

// Rounding can lift a perfect mirror just above 1, which a limit of 100% mustn't refuse.
pub fn as_percent(share: F64) -> F64 {
  if share > 1.0 { 100.0 } else { share * 100.0 }
}

pub proof fn percents_keep_order(share: F64, least: F64, most: F64) {
  require is_between(share, least, most)

  claim is_between(as_percent(share), as_percent(least), as_percent(most))
}
