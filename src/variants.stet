// A variant of a stack has some of its films at another thickness. `others` gives that thickness,
// for each film that has one. Variants are numbered in binary, with a digit for each such film, and
// the outermost film's comes last.
part of optics

pub spec fn Stack.has_variant(self, others: [F64?], variant: Stack) -> Bool {
  identical(variant.glass_index, @glass_index)
    and variant.films.size == @films.size == others.size
    and every at, film in variant.films {
      identical(film.index, @films[at].index)
        and (identical(film.nanometers, @films[at].nanometers)
          or (others[at] is some(other) and identical(film.nanometers, other)))
    }
}

pub data Extremes { dimmest: Stack, brightest: Stack }

// Returns the variants that reflect the least and the most, out of all of them.
pub fn Stack.extreme_variants(self, others: [F64?], wavelength: F64) -> Extremes {
  require others.size == @films.size

  claim @has_variant(others, result.dimmest) and @has_variant(others, result.brightest)
  claim every variant: Stack {
    if @has_variant(others, variant) { result.encloses(variant, wavelength) }
  }

  shares = @variant_reflectances(others, wavelength)
  (least, most) = find_least_and_most(shares)
  extremes = Extremes { dimmest: @variant(others, least), brightest: @variant(others, most) }
  prove identical(shares[least], extremes.dimmest.reflectance(wavelength))
  prove identical(shares[most], extremes.brightest.reflectance(wavelength))
  prove every variant: Stack {
    if @has_variant(others, variant) { extremes.encloses(variant, wavelength) }
  } by {
    spec number = @number_of(others, variant, @films.size)
    prove identical(shares[number], variant.reflectance(wavelength))
    prove is_between(shares[number], shares[least], shares[most])
  }

  extremes
}

// The stack reflects no less than the dimmest, and no more than the brightest.
pub spec fn Extremes.encloses(self, stack: Stack, wavelength: F64) -> Bool {
  is_between(
    stack.reflectance(wavelength),
    @dimmest.reflectance(wavelength),
    @brightest.reflectance(wavelength),
  )
}

// A NaN counts as the most, so that no tolerance would pass it.
pub spec fn is_between(value: F64, least: F64, most: F64) -> Bool {
  most.is_nan() or least <= value <= most
}

fn find_least_and_most(shares: [F64]) -> (Size, Size) {
  require shares.size > 0

  claim result.0 < shares.size and result.1 < shares.size
  claim every share in shares { is_between(share, shares[result.0], shares[result.1]) }

  var least = 0, most = 0
  for at, share in shares {
    invariant least <= at and most <= at and least < shares.size and most < shares.size

    // The two enclose all that has been seen.
    invariant every seen in shares[..at] { is_between(seen, shares[least], shares[most]) }

    if share < shares[least] { least = at }
    if share > shares[most] or share.is_nan() { most = at }
  }

  (least, most)
}

// Returns the reflectance of every variant, by its number. Variants that start alike share the work
// on those films, and no film's phase is worked out more than twice.
fn Stack.variant_reflectances(self, others: [F64?], wavelength: F64) -> List<F64> {
  require others.size == @films.size

  claim result.size > 0

  // It's just what each variant reflects by itself, to the last bit.
  claim every variant: Stack {
    every number, share in result {
      if @has_variant(others, variant) and @is_numbered(others, variant, @films.size, number) {
        identical(share, variant.amplitude_above(@films.size, wavelength).norm_squared())
      }
    }
  }

  claim result.size == variant_count(others, @films.size)

  var amplitudes: List<Complex> = [Complex.real(fresnel(@index_at(0), @glass_index))]
  for at, film in @films {
    invariant amplitudes.size == variant_count(others, at)
    invariant every variant: Stack {
      every number, amplitude in amplitudes {
        if @has_variant(others, variant) and @is_numbered(others, variant, at, number) {
          identical(amplitude, variant.amplitude_above(at, wavelength))
        }
      }
    }

    (surface, trip) = (@top_surface(at), round_trip(film, wavelength))

    // The proof doesn't see by itself that equal films have equal round trips.
    prove every variant: Stack {
      if @has_variant(others, variant)
          and identical(variant.films[at].nanometers, film.nanometers) {
        identical(round_trip(variant.films[at], wavelength), trip)
      }
    }

    if others[at] is some(other) {
      other_trip = round_trip(Film { ..film, nanometers: other }, wavelength)
      prove every variant: Stack {
        if @has_variant(others, variant) and identical(variant.films[at].nanometers, other) {
          identical(round_trip(variant.films[at], wavelength), other_trip)
        }
      }

      amplitudes = List.filled_by(2 * amplitudes.size, number => {
        inside = amplitudes[number / 2] * if number % 2 == 0 { trip } else { other_trip }
        cross_surface(surface, inside)
      })
    } else {
      for edit amplitude in amplitudes { amplitude = cross_surface(surface, amplitude * trip) }
    }
  }

  amplitudes.map(amplitude => amplitude.norm_squared())
}

fn Stack.variant(self, others: [F64?], number: Size) -> Stack {
  require others.size == @films.size

  claim @has_variant(others, result) and @is_numbered(others, result, @films.size, number)

  var variant = copy self, digits = number
  for at in reverse 0..others.size {
    // What's left of the number is the number of the films that are left.
    invariant every done: Stack {
      if done.films.size == others.size
          and (every above in at..others.size {
            identical(done.films[above], variant.films[above])
          })
          and @is_numbered(others, done, at, digits) {
        @is_numbered(others, done, others.size, number)
      }
    }

    other = others[at] else continue
    if digits % 2 == 1 { variant.films[at].nanometers = other }
    digits /= 2
  }

  variant
}

// Whether the lowest `count` films of the variant are as the number's last digits say.
spec fn Stack.is_numbered(self, others: [F64?], variant: Stack, count: Int, number: Int) -> Bool {
  if count <= 0 or count > others.size or count > @films.size or count > variant.films.size {
    return true
  }

  other = others[count - 1] else return @is_numbered(others, variant, count - 1, number)
  wanted = if number % 2 == 0 { @films[count - 1].nanometers } else { other }
  identical(variant.films[count - 1].nanometers, wanted)
    and @is_numbered(others, variant, count - 1, number / 2)
}

spec fn variant_count(others: [F64?], count: Int) -> Int {
  claim result > 0

  if count <= 0 or count > others.size { return 1 }
  if others[count - 1] is none {
    variant_count(others, count - 1)
  } else {
    2 * variant_count(others, count - 1)
  }
}

// Every variant has a number.
spec fn Stack.number_of(self, others: [F64?], variant: Stack, count: Int) -> Int {
  claim 0 <= result < variant_count(others, count)
  claim if @has_variant(others, variant) { @is_numbered(others, variant, count, result) }

  if count <= 0 or count > others.size or count > @films.size or count > variant.films.size {
    return 0
  }

  below = @number_of(others, variant, count - 1)
  if others[count - 1] is none { return below }
  is_own = identical(variant.films[count - 1].nanometers, @films[count - 1].nanometers)
  if is_own { 2 * below } else { 2 * below + 1 }
}
