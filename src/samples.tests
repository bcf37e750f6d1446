// Recipes and runs that several modules' tests use.
import ./events { Event, Reading }
import ./recipe { Recipe }
import ./run { Run }

pub const antireflection_json: [u8] = embed "../examples/antireflection.json"

pub fn antireflection() -> Recipe { parsed(antireflection_json) }

pub fn parsed(source: [u8]) -> Recipe {
  recipe.parse(source) catch e { panic("a sample recipe is valid: {e}") }
}

// Carries a run on without mishap, until this many layers are finished.
pub fn finish_layers(edit run: Run, count: Int) {
  while run.finished.size < count {
    if run.remaining[0] > 0 {
      open = run.next_exposure(3600)
      apply(edit run, :exposure(open))
      apply(edit run, :reading(Reading { step: open.step, growth: open.most_growth() }))
    } else {
      apply(edit run, :finished(run.bounded_layer()))
    }
  }
}

pub fn apply(edit run: Run, event: Event) {
  run.apply(event) catch _ { panic("a sample's events are in order") }
}
