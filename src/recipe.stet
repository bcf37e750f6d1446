// A coating's design, as the shop writes it. Reading one checks every rule that's stated here.
import json { Json }
import ./optics { Film, Stack }
import ./thickness { Amount, Range }

pub data Recipe {
  glass_index: Index,
  materials: Map<Name, Material>,
  layers: List<Layer>,  // from the glass outward
  tolerance: List<Band>,
  readings: Readings = Readings {},
}
  where layers.size > 0, "needs at least one layer",
    tolerance.size > 0, "needs at least one band of tolerance",
    every layer in layers { materials.has(layer.material) }, "has a layer of unknown material"

pub data Material { index: Index, nm_per_second: Rate }
pub data Layer { material: Name, nm: Amount }

// The lens has to reflect from min_percent to max_percent of each color in the band.
pub data Band {
  from_nm: Wavelength,
  to_nm: Wavelength,
  step_nm: Wavelength = 5,
  min_percent: Percent = 0.0,
  max_percent: Percent = 100.0,
}
  where from_nm <= to_nm, "from_nm is above to_nm",
    min_percent < max_percent, "min_percent has to be below max_percent"

// The limits on the time between two readings.
pub data Readings { shortest_seconds: Seconds = 1, longest_seconds: Seconds = 10 }
  where shortest_seconds <= longest_seconds, "shortest_seconds is above longest_seconds"

pub type Name = Text where is_name(it), "has to be one line of plain text"
pub type Index = F64 where 1.0 <= it <= 10.0
pub type Rate = Amount where it > 0
pub type Wavelength = Int where 1 <= it <= 1_000_000
pub type Seconds = Int where 1 <= it <= 3600
pub type Percent = F64 where 0.0 <= it <= 100.0

pub Recipe is Json

fn is_name(text: Str) -> Bool {
  not text.is_empty() and not text.chars.any(char => char.is_unsafe_to_print())
}

// A misspelled field is refused, since skipping it could drop a limit.
pub fn parse(source: [u8]) -> Recipe { json.decode_strict<Recipe>(source) }

pub fn Recipe.material_of(self, at: Int) -> Material {
  @materials.get(@layers[at].material) else panic("a recipe lists each layer's material")
}

// The thicknesses of a run in which nothing goes wrong.
pub fn Recipe.as_designed(self) -> List<Range> { @layers.map(layer => Range.exactly(layer.nm)) }

// The coating that this recipe's materials make at the given thicknesses.
pub fn Recipe.stack(self, nanometers: [F64]) -> Stack {
  require nanometers.size == @layers.size

  films = List.filled_by(@layers.size, at => Film {
    index: @material_of(at).index,
    nanometers: nanometers[at],
  })

  Stack { glass_index: @glass_index, films }
}

// The colors that are tested in this band.
pub fn Band.wavelengths(self) -> List<Int> {
  // Both edges are tested, even if the step doesn't land on the far one, and no gap exceeds a step.
  claim result.first() == @from_nm and result.last() == @to_nm
  claim every at in 1..result.size { 0 < result[at] - result[at - 1] <= @step_nm }

  steps = (@to_nm - @from_nm).ceil_div(@step_nm)
  List.filled_by(steps + 1, at => min(@from_nm + at * @step_nm, @to_nm))
}

pub fn Band.width(self) -> F64 { @max_percent - @min_percent }

pub fn Band.allows(self, percent: F64) -> Bool { @min_percent <= percent <= @max_percent }
