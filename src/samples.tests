// Recipes and runs that several modules' tests use.
import ./events { Event, Reading }
import ./recipe { Recipe }
import ./run { Run }

pub const antireflection_json: [u8] = embed "../examples/antireflection.json"

pub fn antireflection() -> Recipe { parsed(antireflection_json) }

pub fn parsed(source: [u8]) -> Recipe {
  recipe.parse(source) catch e { panic("a sample recipe is valid: {e}") }
}

// Carries a run on without mishap, until this many layers are finished.
pub fn finish_layers(edit run: Run, count: Int) {
  while run.finished.size < count {
    if run.remaining[0] > 0 {
      open = run.next_exposure(3600)
      apply(edit run, :exposure(open))
      apply(edit run, :reading(Reading { step: open.step, growth: open.most_growth() }))
    } else {
      apply(edit run, :finished(run.bounded_layer()))
    }
  }
}

pub fn apply(edit run: Run, event: Event) {
  run.apply(event) catch _ { panic("a sample's events are in order") }
}

// A run that lost the reading of its first exposure on this layer, counting from 1.
pub fn interrupted(design: Recipe, layer: Int, seconds: recipe.Seconds) -> Run {
  var run = Run.new(design)
  finish_layers(edit run, layer - 1)
  interrupt(edit run, seconds)
  run
}

pub fn interrupt(edit run: Run, seconds: recipe.Seconds) {
  apply(edit run, :exposure(run.next_exposure(seconds)))
  apply(edit run, :interrupted(run.bounded_layer()))
}
