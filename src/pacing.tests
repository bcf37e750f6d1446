import ./recipe { Readings, Recipe }
import ./samples
import ./textbook
import ./thickness { Nm }

fn pace_of_each_layer(design: Recipe) -> List<Int> {
  List.filled_by(design.layers.size, at => {
    var run = Run.new(design)
    samples.finish_layers(edit run, at)
    seconds_between_readings(run)
  })
}

// The example, with every material growing at the same rate, so that only the optics differ.
fn evenly_growing() -> Recipe {
  var design = samples.antireflection()
  for name in design.materials.keys() { design.materials[name].nm_per_second = 0.1 }

  design.readings = Readings { shortest_seconds: 1, longest_seconds: 60 }
  design
}

test "the layers that move the reflection most are read most often" {
  design = evenly_growing()
  harms = List.filled_by(6, at => {
    intended = design.layers.map(layer => F64(layer.nm))
    var harm = 0.0
    for error in [-0.5, 0.5] {
      var mistaken = copy intended
      mistaken[at] += error
      for wavelength in 420..=680 by 20 {
        shift = textbook.percent(design, mistaken, wavelength)
          - textbook.percent(design, intended, wavelength)
        harm = max(harm, shift.abs())
      }
    }

    harm
  })

  paces = pace_of_each_layer(design)
  expect paces.min() != paces.max()
  for a in 0..6 {
    for b in 0..6 {
      if harms[a] > harms[b] { expect paces[a] <= paces[b] }
    }
  }
}

test "a loose tolerance is read as seldom as the recipe allows, and a tight one as often" {
  var design = evenly_growing()
  design.tolerance[0].max_percent = 50.0
  expect pace_of_each_layer(design).all(seconds => seconds == 60)
  design.tolerance[0].max_percent = 0.001
  expect pace_of_each_layer(design).all(seconds => seconds == 1)
}

// At 550 nm, this filter reflects the same with its 400 nm spacer a half wave thinner or thicker.
// In between, it's a mirror.
test "a filter's spacer is read as often when the recipe allows long waits" {
  var design = samples.of_indexes(1.52, [2.2, 1.375, 2.2, 1.375, 2.2, 1.375, 2.2])
  for at, nm in [Nm(62.5), 100, 62.5, 400, 62.5, 100, 62.5] { design.layers[at].nm = nm }

  design.tolerance[0].max_percent = 10.0
  design.readings.longest_seconds = each(60, 600)
  expect pace_of_each_layer(design)[3] == 4
}
