// Thicknesses are exact to a picometer, so that a bound never moves by rounding.
pub type Nm = Decimal(3)

// The most that a recipe may ask of one layer. At a millimeter, it's far from being a thin film.
pub const thickest: Nm = 1_000_000

pub type Amount = Nm where 0 <= it <= thickest

// All that a layer's thickness may be. It's a single value unless the layer was interrupted.
pub data Range { low: Nm, high: Nm } where 0 <= low <= high

pub fn Range.exactly(nm: Amount) -> Range { Range { low: nm, high: nm } }

pub fn Range.plus(self, nm: Amount) -> Range { Range { low: @low + nm, high: @high + nm } }

pub fn Range.is_exact(self) -> Bool { @low == @high }

// Ranges that only touch at one end count too.
pub fn Range.overlaps(self, other: Range) -> Bool { @low <= other.high and other.low <= @high }

pub fn Range.is_narrowed_by(self, other: Range) -> Bool { other.low > @low or other.high < @high }

pub fn Range.middle(self) -> F64 { (F64(@low) + F64(@high)) / 2.0 }

pub fn Range.middle_rounded_down(self) -> Nm { @low + (@high - @low).div(2, :down) }

const sample_spacing: Nm = 0.25

// The thicknesses that are sampled across this range.
pub fn Range.samples(self) -> List<Nm> {
  // They run from one end to the other, at most a quarter of a nanometer apart.
  claim result.first() == @low and result.last() == @high
  claim every at in 1..result.size { 0 < result[at] - result[at - 1] <= 0.25 }

  steps = (@high - @low).units.ceil_div(sample_spacing.units)
  List.filled_by(steps + 1, at => min(@low + sample_spacing * at, @high))
}

pub fn Range.describe(self) -> Text {
  if @is_exact() { "{@low}" } else { "{@low} to {@high}" }
}

test "a range is sampled at both ends" {
  expect Range { low: 1, high: 1.6 }.samples() == [1, 1.25, 1.5, 1.6]
  expect Range.exactly(7).samples() == [7]
}
