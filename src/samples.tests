// Recipes that several modules' tests use.
import ./recipe { Recipe }

pub const antireflection_json: [u8] = embed "../examples/antireflection.json"

pub fn antireflection() -> Recipe { parsed(antireflection_json) }

pub fn parsed(source: [u8]) -> Recipe {
  recipe.parse(source) catch e { panic("a sample recipe is valid: {e}") }
}
