import ./recipe { Recipe }
import ./samples as coatings
import ./textbook
import ./thickness { Nm, Range }

// An index from 1 to 3.55, and a thickness of up to 655 nm.
type Samples = List<(u8, u16)> where it.size <= 12

fn stack_of(samples: Samples) -> Stack {
  films = samples.map(((index, thickness)) => Film {
    index: 1.0 + F64(index) / 100.0,
    nanometers: F64(thickness) / 100.0,
  })

  Stack { glass_index: 1.52, films }
}

fn is_near(a: F64, b: F64) -> Bool { (a - b).abs() < 1e-9 }

test "bare glass reflects 4%" {
  expect is_near(Stack { glass_index: 1.5, films: [] }.reflectance(550.0), 0.04)
}

test "a quarter wave of the right index cancels the reflection, and a half wave does nothing" {
  quarter = Stack { glass_index: 2.25, films: [Film { index: 1.5, nanometers: 100.0 }] }
  expect is_near(quarter.reflectance(600.0), 0.0)
  expect is_near(quarter.reflectance(300.0), (1.25 / 3.25).powi(2))
}

test "a very deep mirror reflects everything, and doesn't overflow" {
  films = List.filled_by(4000, at => {
    index = if at % 2 == 0 { 4.0 } else { 1.25 }
    Film { index, nanometers: 150.0 / index }
  })

  expect is_near(Stack { glass_index: 1.52, films }.reflectance(600.0), 1.0)
}

test "reflectance agrees with the textbook's matrices" (samples: Samples, color: u8) {
  stack = stack_of(samples)
  wavelength = 400.0 + F64(color)
  films = stack.films.map(film => (film.index, film.nanometers))
  expect is_near(stack.reflectance(wavelength), textbook.reflectance(1.52, films, wavelength))
}

test "each slope is what a small change to that film does" (samples: Samples, color: u8) {
  stack = stack_of(samples)
  wavelength = 400.0 + F64(color)
  for at, slope in stack.slopes(wavelength) {
    var thinner = copy stack, thicker = copy stack
    thinner.films[at].nanometers -= 1e-5
    thicker.films[at].nanometers += 1e-5
    measured = (thicker.reflectance(wavelength) - thinner.reflectance(wavelength)) / 2e-5
    expect (slope - measured).abs() < 1e-6
  }
}

type FewSamples = List<(u8, u16, u16?)> where it.size <= 6

test "the extreme variants are the textbook's, out of all of them" (
  samples: FewSamples,
  color: u8,
) {
  stack = stack_of(samples.map(((index, thickness, _)) => (index, thickness)))
  others = samples.map(((_, _, other)) => other.map(thickness => F64(thickness) / 100.0))
  wavelength = 400.0 + F64(color)
  shares = List
    .filled_by(1 << samples.size, choice => {
      films = List.filled_by(samples.size, at => {
        Film { index, nanometers } = stack.films[at]
        (index, if ((choice >> at) & 1) == 1 { others[at] else nanometers } else { nanometers })
      })

      textbook.reflectance(1.52, films, wavelength)
    })
    .sorted_by(share => share)

  extremes = stack.extreme_variants(others, wavelength)
  expect is_near(extremes.dimmest.reflectance(wavelength), shares[0])
  expect is_near(extremes.brightest.reflectance(wavelength), shares[shares.size - 1])
}

// The least and the most percent, by the bounds alone.
fn bounds_of(design: Recipe, ranges: [Range], wavelength: Int) -> (F64, F64) {
  thinnest = design.stack(ranges.map(range => F64(range.low)))
  extra = ranges.map(range => F64(range.high - range.low))
  (
    100.0 * thinnest.least_reflectance(extra, F64(wavelength)),
    100.0 * thinnest.most_reflectance(extra, F64(wavelength)),
  )
}

// With only 16 indexes, neighbors often have the same one, and so may the air or the glass.
test "with one or two uncertain films, however wide their ranges, the bounds are the truth" (
  films: [(u8, u8); 6],
  first: u8,
  second: u8,
  widths: [u8; 2],
  color: u8,
) {
  design = coatings.of_indexes(1.5, films.map(((index, _)) => 1.0 + F64(index % 16) / 10.0))
  var ranges = films.map(((_, nm)) => Range.exactly(Nm(1) * Int(nm)))
  layers = (Int(first) % 6, Int(second) % 6)
  ranges[layers.0].high += Nm(1) * Int(widths[0])
  ranges[layers.1].high += Nm.units(Int(widths[1]).pow(2) * 5)
  wavelength = 400 + Int(color)
  (least, most) = bounds_of(design, ranges, wavelength)
  expect -1e-9 <= textbook.scan(design, ranges, layers, wavelength, :least) - least <= 0.001
  expect -1e-9 <= most - textbook.scan(design, ranges, layers, wavelength, :most) <= 0.001
}

// Between two mirrors, a half wave lets 550 nm through as if there were only glass. With 20 pairs,
// it has to be right to about a millionth of a nanometer.
test "the bounds find a cavity's resonance, however narrow it is" {
  pairs = each(2, 5, 10, 20, 40, 1000)
  mirror = List.filled_by(2 * pairs + 1, at => {
    if at % 2 == 0 {
      Film { index: 2.2, nanometers: 62.5 }
    } else {
      Film { index: 1.375, nanometers: 100.0 }
    }
  })

  stack = Stack {
    glass_index: 1.5,
    films: mirror + [Film { index: 1.375, nanometers: 199.0 }] + mirror,
  }

  var extra = List.filled(stack.films.size, 0.0)
  extra[mirror.size] = 3.0
  least = stack.least_reflectance(extra, 550.0)

  // The deepest are past what a float can follow, so there the bound claims nothing.
  expect if pairs <= 20 { (least - 0.04).abs() < 1e-6 } else { least == 0.0 }
}

type FilmCount = Int where 3 <= it <= 24

test "however many films are uncertain, no coating is found outside the bounds" (
  seed: u64,
  films: FilmCount,
  widest: u8,
) {
  (design, ranges) = coatings.doubtful(seed, films, Nm.units(10 + Int(widest).pow(2)))
  (least, most) = bounds_of(design, ranges, 550)
  expect least <= textbook.search(design, ranges, 550, :least, tries: 1) + 1e-9
  expect most >= textbook.search(design, ranges, 550, :most, tries: 1) - 1e-9
}

test "with enough uncertain films to need hulls, the bounds stay near the truth" {
  (design, ranges) = coatings.doubtful(u64(each(0..6)), 30, 3)
  (least, most) = bounds_of(design, ranges, 550)
  expect 0.0 <= textbook.search(design, ranges, 550, :least, tries: 4) + 1e-9 - least < 0.03
  expect 0.0 <= most - textbook.search(design, ranges, 550, :most, tries: 4) + 1e-9 < 0.03
}

test "a mirror is still shown to be one with all of its 61 films in doubt" {
  design =
    coatings.of_indexes(1.52, List.filled_by(61, at => if at % 2 == 0 { 2.2 } else { 1.375 }))
  ranges = List.filled_by(61, at => {
    if at % 2 == 0 { Range { low: 61, high: 64 } } else { Range { low: 98, high: 102 } }
  })

  expect bounds_of(design, ranges, each(520, 550, 590)).0 > 99.99
}

// Nothing here depends on the processor or the time, so a verdict doesn't either.
test "the bounds are the same to the last bit on any machine" {
  (design, ranges) = coatings.doubtful(1, 40, 3)
  expect bounds_of(design, ranges, 550) == (12.249188854519378, 59.742315750895855)
}
