import ./recipe { Readings, Recipe }
import ./rescue
import ./samples
import ./textbook
import ./thickness { Nm }

fn pace_of_each_layer(design: Recipe) -> List<Int> {
  List.filled_by(design.layers.size, at => {
    var run = Run.new(design)
    samples.finish_layers(edit run, at)
    seconds_between_readings(run)
  })
}

// The example, with every material growing at the same rate, so that only the optics differ.
fn evenly_growing() -> Recipe {
  var design = samples.antireflection()
  for name in design.materials.keys() { design.materials[name].nm_per_second = 0.1 }

  design.readings = Readings { shortest_seconds: 1, longest_seconds: 60 }
  design
}

test "the layers that move the reflection most are read most often" {
  design = evenly_growing()
  harms = List.filled_by(6, at => {
    intended = design.layers.map(layer => F64(layer.nm))
    var harm = 0.0
    for error in [-0.5, 0.5] {
      var mistaken = copy intended
      mistaken[at] += error
      for wavelength in 420..=680 by 20 {
        shift = textbook.percent(design, mistaken, wavelength)
          - textbook.percent(design, intended, wavelength)
        harm = max(harm, shift.abs())
      }
    }

    harm
  })

  paces = pace_of_each_layer(design)
  expect paces.min() != paces.max()
  for a in 0..6 {
    for b in 0..6 {
      if harms[a] > harms[b] { expect paces[a] <= paces[b] }
    }
  }
}

test "a loose tolerance is read as seldom as the recipe allows, and a tight one as often" {
  var design = evenly_growing()
  design.tolerance[0].max_percent = 50.0
  expect pace_of_each_layer(design).all(seconds => seconds == 60)
  design.tolerance[0].max_percent = 0.001
  expect pace_of_each_layer(design).all(seconds => seconds == 1)
}

// At 550 nm, this filter reflects the same with its 400 nm spacer a half wave thinner or thicker.
// In between, it's a mirror.
test "a filter's spacer is read as often when the recipe allows long waits" {
  var design = samples.of_indexes(1.52, [2.2, 1.375, 2.2, 1.375, 2.2, 1.375, 2.2])
  for at, nm in [Nm(62.5), 100, 62.5, 400, 62.5, 100, 62.5] { design.layers[at].nm = nm }

  design.tolerance[0].max_percent = 10.0
  design.readings.longest_seconds = each(60, 600)
  expect pace_of_each_layer(design)[3] == 4
}

// Three films, each with an index from 1.3 to 2.6. The middle one is a whole number of half waves
// thick, to within 8 nm, as a filter's is. The band is up to 8% either side of the design.
test "whatever the films, no thickness that a lost reading leaves open moves a color too far" (
  indexes: [u8; 3],
  half_waves: u8,
  slack: u8,
  longest: Seconds,
) {
  var design = samples.of_indexes(1.52, indexes.map(index => 1.3 + F64(index) / 200.0))
  half_wave = 550.0 / 2.0 / design.material_of(1).index
  design.layers[1].nm = Nm(2) * (1 + Int(half_waves) % 4) * (half_wave / 2.0).to_int_clamped(0, 200)
  design.readings.longest_seconds = longest
  intended = design.layers.map(layer => F64(layer.nm))
  designed = textbook.percent(design, intended, 550)
  room = 0.25 + F64(slack) / 32.0
  design.tolerance[0].max_percent = min(designed + room, 100.0)
  design.tolerance[0].min_percent = max(designed - room, 0.0)

  for at, seconds in pace_of_each_layer(design) {
    if seconds == design.readings.shortest_seconds { continue }
    reach = (min(1.1 * F64(seconds), intended[at]) / 2.0).floor().to_int_clamped(0, 1000)
    for error in -reach..=reach {
      var mistaken = copy intended
      mistaken[at] += F64(error)
      shift = textbook.percent(design, mistaken, 550) - designed
      expect shift.abs() <= design.tolerance[0].width() / 4.0 + 1e-9
    }
  }
}

// It has only 0.3 points of room, in a band that's 70 wide.
fn splitter() -> Recipe {
  var design = samples.antireflection()
  design.layers = [recipe.Layer { material: "TiO2", nm: 58.5 }]
  design.tolerance = [recipe.Band { from_nm: 450, to_nm: 700, min_percent: 29.6 }]
  design
}

test "a layer that's near its limit is read often enough to survive a crash" {
  seconds = pace_of_each_layer(splitter())[0]
  expect seconds <= 3
  expect rescue.decide(samples.interrupted(splitter(), layer: 1, seconds)) is :rescue(_)
}

test "the example is read no more often than its band's width asks" {
  expect pace_of_each_layer(samples.antireflection()) == [2, 1, 3, 1, 1, 2]
}

// Three films, each with an index from 1.3 to 2.6. Each limit is up to 2 points from the design, or
// is left out.
test "however near its limits a design is, no thickness that a lost reading leaves open is bad" (
  indexes: [u8; 3],
  below: u8?,
  above: u8?,
  longest: Seconds,
) {
  var design = samples.of_indexes(1.52, indexes.map(index => 1.3 + F64(index) / 200.0))
  design.readings.longest_seconds = longest
  intended = design.layers.map(layer => F64(layer.nm))
  designed = textbook.percent(design, intended, 550)
  edit band = design.tolerance[0]
  if below is some(room) {
    band.min_percent = max(designed - (F64(room) + 1.0) / 128.0, 0.0)
  }

  if above is some(room) {
    band.max_percent = min(designed + (F64(room) + 1.0) / 128.0, 100.0)
  }

  for at, seconds in pace_of_each_layer(design) {
    if seconds == design.readings.shortest_seconds { continue }
    quarters = (min(1.1 * F64(seconds), intended[at]) * 2.0).floor().to_int_clamped(0, 1000)
    for error in -quarters..=quarters {
      var mistaken = copy intended
      mistaken[at] += F64(error) / 4.0
      expect design.tolerance[0].min_percent - 1e-9
        <= textbook.percent(design, mistaken, 550)
        <= design.tolerance[0].max_percent + 1e-9
    }
  }
}
