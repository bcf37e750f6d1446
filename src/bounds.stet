// Bounds what a stack reflects if each film may be thicker, by anything up to its `extra`
// nanometers.
//
// `reflectance` carries one amplitude outward from the glass, and this carries an outline of all
// that the amplitude may be. A surface is a Mobius map, and an uncertain film turns the outline
// through a range of angles. Both keep it exact, but its edges multiply. So whenever there are too
// many, it's replaced by a hull. Apart from rounding, that's the only caution here.
part of optics

import ./mobius { Mobius }
import ./outline { Outline }

// The amplitudes that will end up dimmer than some limit are a disc, whatever the later films are.
// So filling in hollows adds nothing that's brighter.
pub fn Stack.most_reflectance(self, extra: [F64], wavelength: F64) -> F64 {
  reach = @reach(extra, wavelength, List.filled(@films.size + 1, Mobius.identity()))
  min(reach.powi(2), 1.0)
}

// The dimmest amplitudes are often in a hollow, as a mirror's are. So each hull is taken with the
// plane turned inside out, about the amplitude that the later films would cancel if they were at
// their middles. That makes the dimmest the outermost.
pub fn Stack.least_reflectance(self, extra: [F64], wavelength: F64) -> F64 {
  var canceled = Complex.real(0.0)
  var views = List.filled(@films.size + 1, Mobius.inversion(canceled))
  for at, film in reverse @films {
    half_trip = round_trip(Film { ..film, nanometers: extra[at] / 2.0 }, wavelength)
    canceled = cross_surface(-@top_surface(at), canceled) / half_trip
    views[at] = Mobius.inversion(canceled)
    canceled = canceled / round_trip(film, wavelength)
  }

  1.0 / @reach(extra, wavelength, views).powi(2)
}

// How far the reflected amplitude may be from 0, once it's mapped by the last view. The others are
// for each film's hull, and only affect how cautious this is. It's infinite if nothing can be
// shown.
fn Stack.reach(self, extra: [F64], wavelength: F64, views: [Mobius]) -> F64 {
  require extra.size == @films.size, views.size == @films.size + 1

  // Between uncertain films, the maps are put together and applied once.
  var region = Outline.point(Complex.real(0.0))
  var map = Mobius.shift(fresnel(@index_at(0), @glass_index))
  for at, film in @films {
    map = map.then(Mobius.scaling(round_trip(film, wavelength)))
    if extra[at] > 0.0 {
      angle = phase_per_nanometer(film, wavelength) * extra[at]
      region = region.mapped(map)?.trimmed(views[at])?.swept(angle) else return F64.infinity()
      map = Mobius.identity()
    }

    map = map.then(Mobius.shift(@top_surface(at)))
  }

  region.mapped(map.then(views[@films.size]))?.reach() else F64.infinity()
}
