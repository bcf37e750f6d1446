// Recipes and runs that several modules' tests use.
import random
import ./events { Event, Reading }
import ./history { Entry, Header }
import ./recipe { Recipe }
import ./run { Run }
import ./thickness { Amount, Nm, Range }

pub const antireflection_json: [u8] = embed "../examples/antireflection.json"

pub fn antireflection() -> Recipe { parsed(antireflection_json) }

pub fn parsed(source: [u8]) -> Recipe {
  recipe.parse(source) catch e { panic("a sample recipe is valid: {e}") }
}

// A layer of 100 nm for each index, with a tolerance that allows anything at 550 nm.
pub fn of_indexes(glass_index: F64, indexes: [F64]) -> Recipe {
  var materials = Map<recipe.Name, recipe.Material>(), layers = List<recipe.Layer>()
  for index in indexes {
    materials["n{index}"] = recipe.Material { index, nm_per_second: 1 }
    layers.push(recipe.Layer { material: "n{index}", nm: 100 })
  }

  Recipe { glass_index, materials, layers, tolerance: [recipe.Band { from_nm: 550, to_nm: 550 }] }
}

// A coating with every layer in doubt, by at least a third of `widest`.
pub fn doubtful(seed: u64, layers: Size, widest: Nm) -> (Recipe, List<Range>) {
  var rng = random.new(seed)
  design = of_indexes(1.52, List.filled_by(layers, _ => 1.35 + rng.float()))
  ranges = List.filled_by(layers, _ => {
    low = Nm.units(30_000 + rng.below(100_000))
    Range { low, high: low + widest - Nm.units(rng.below(widest.units * 2 / 3)) }
  })

  (design, ranges)
}

// Carries a run on without mishap, until this many layers are finished.
pub fn finish_layers(edit run: Run, count: Int) {
  while run.finished.size < count {
    if run.remaining[0] > 0 {
      open = run.next_exposure(3600)
      apply(edit run, :exposure(open))
      apply(edit run, :reading(Reading { step: open.step, growth: open.most_growth() }))
    } else {
      apply(edit run, :finished(run.bounded_layer()))
    }
  }
}

pub fn apply(edit run: Run, event: Event) {
  run.apply(event) catch _ { panic("a sample's events are in order") }
}

// A run that lost the reading of its first exposure on this layer, counting from 1.
pub fn interrupted(design: Recipe, layer: Int, seconds: recipe.Seconds) -> Run {
  var run = Run.new(design)
  finish_layers(edit run, layer - 1)
  interrupt(edit run, seconds)
  run
}

pub fn interrupt(edit run: Run, seconds: recipe.Seconds) {
  apply(edit run, :exposure(run.next_exposure(seconds)))
  apply(edit run, :interrupted(run.bounded_layer()))
}

pub fn measure(edit run: Run, layer: Int, low: Nm, high: Nm) {
  apply(edit run, :measurement(run.next_measurement(layer, Range { low, high })))
}

pub fn set(edit run: Run, layer: Int, nm: Amount) {
  apply(edit run, :setting(run.next_setting(layer, nm)))
}

// The lines of a journal with the right checksums, whatever it says.
pub fn journal_lines(design: Recipe, told: [Event]) -> List<Text> {
  var line = header(design).line()
  var lines: List<Text> = [line.text]
  for event in told {
    line = Entry { at: Moment.epoch(), event }.line(line.checksum)
    lines.push(line.text)
  }

  lines
}

pub fn header(design: Recipe) -> Header {
  Header { run: "0123456789abcdef0123456789abcdef", at: Moment.epoch(), recipe: design }
}

// Two layers of three exposures each, which is few enough to try a fault at every step. A lost
// reading can be made up for in the first layer, but seldom in the second.
pub const hasty_json = """
  \{"glass_index": 1.52,
   "materials": \{"TiO2": \{"index": 2.35, "nm_per_second": 6},
                 "SiO2": \{"index": 1.46, "nm_per_second": 48}},
   "layers": [\{"material": "TiO2", "nm": 16}, \{"material": "SiO2", "nm": 123}],
   "tolerance": [\{"from_nm": 550, "to_nm": 550, "max_percent": 0.5}],
   "readings": \{"shortest_seconds": 1, "longest_seconds": 1}}
  """

// The example, with readings exactly 10 s apart.
pub fn seldom_read_json() -> List<u8> {
  readings = `"readings": {"shortest_seconds": 10, "longest_seconds": 10}`
  antireflection_json.replace(`"tolerance"`, "{readings}, \"tolerance\"")
}
