// Thicknesses are exact to a picometer, so that a bound never moves by rounding.
pub type Nm = Decimal(3)

// The most that a recipe may ask of one layer. At a millimeter, it's far from being a thin film.
pub const thickest: Nm = 1_000_000

pub type Amount = Nm where 0 <= it <= thickest
