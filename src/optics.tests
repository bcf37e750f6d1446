import ./textbook

// An index from 1 to 3.55, and a thickness of up to 655 nm.
type Samples = List<(u8, u16)> where it.size <= 12

fn stack_of(samples: Samples) -> Stack {
  films = samples.map(((index, thickness)) => Film {
    index: 1.0 + F64(index) / 100.0,
    nanometers: F64(thickness) / 100.0,
  })

  Stack { glass_index: 1.52, films }
}

fn is_near(a: F64, b: F64) -> Bool { (a - b).abs() < 1e-9 }

test "bare glass reflects 4%" {
  expect is_near(Stack { glass_index: 1.5, films: [] }.reflectance(550.0), 0.04)
}

test "a quarter wave of the right index cancels the reflection, and a half wave does nothing" {
  quarter = Stack { glass_index: 2.25, films: [Film { index: 1.5, nanometers: 100.0 }] }
  expect is_near(quarter.reflectance(600.0), 0.0)
  expect is_near(quarter.reflectance(300.0), (1.25 / 3.25).powi(2))
}

test "a very deep mirror reflects everything, and doesn't overflow" {
  films = List.filled_by(4000, at => {
    index = if at % 2 == 0 { 4.0 } else { 1.25 }
    Film { index, nanometers: 150.0 / index }
  })

  expect is_near(Stack { glass_index: 1.52, films }.reflectance(600.0), 1.0)
}

test "reflectance agrees with the textbook's matrices" (samples: Samples, color: u8) {
  stack = stack_of(samples)
  wavelength = 400.0 + F64(color)
  films = stack.films.map(film => (film.index, film.nanometers))
  expect is_near(stack.reflectance(wavelength), textbook.reflectance(1.52, films, wavelength))
}

test "each slope is what a small change to that film does" (samples: Samples, color: u8) {
  stack = stack_of(samples)
  wavelength = 400.0 + F64(color)
  for at, slope in stack.slopes(wavelength) {
    var thinner = copy stack, thicker = copy stack
    thinner.films[at].nanometers -= 1e-5
    thicker.films[at].nanometers += 1e-5
    measured = (thicker.reflectance(wavelength) - thinner.reflectance(wavelength)) / 2e-5
    expect (slope - measured).abs() < 1e-6
  }
}

type FewSamples = List<(u8, u16, u16?)> where it.size <= 6

test "the extreme variants are the textbook's, out of all of them" (
  samples: FewSamples,
  color: u8,
) {
  stack = stack_of(samples.map(((index, thickness, _)) => (index, thickness)))
  others = samples.map(((_, _, other)) => other.map(thickness => F64(thickness) / 100.0))
  wavelength = 400.0 + F64(color)
  shares = List
    .filled_by(1 << samples.size, choice => {
      films = List.filled_by(samples.size, at => {
        Film { index, nanometers } = stack.films[at]
        (index, if ((choice >> at) & 1) == 1 { others[at] else nanometers } else { nanometers })
      })

      textbook.reflectance(1.52, films, wavelength)
    })
    .sorted_by(share => share)

  extremes = stack.extreme_variants(others, wavelength)
  expect is_near(extremes.dimmest.reflectance(wavelength), shares[0])
  expect is_near(extremes.brightest.reflectance(wavelength), shares[shares.size - 1])
}
