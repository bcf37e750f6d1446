// One step of damped least squares (Levenberg and Marquardt's method).
import math

// Some errors, each of which changes linearly with the unknowns. Only their normal equations are
// kept, and only the lower triangle of the matrix.
pub type Errors { pub readonly sum_of_squares: F64, matrix: List<List<F64>>, gradient: List<F64> }

pub fn Errors.new(unknowns: Size) -> Errors {
  Errors {
    sum_of_squares: 0.0,
    matrix: List.filled_by(unknowns, row => List.filled(row + 1, 0.0)),
    gradient: List.filled(unknowns, 0.0),
  }
}

pub fn Errors.add(edit self, error: F64, slopes: [F64]) {
  require slopes.size == @gradient.size

  @sum_of_squares += error * error
  for row, slope in slopes {
    @gradient[row] += error * slope
    for column, edit cell in @matrix[row] { cell += slope * slopes[column] }
  }
}

// Whether the errors would be smaller if this unknown were.
pub fn Errors.wants_less(self, at: Int) -> Bool { @gradient[at] > 0.0 }

// Keeps an unknown where it is.
pub fn Errors.hold(edit self, at: Int) {
  @gradient[at] = 0.0
  for edit cell in @matrix[at] { cell = 0.0 }

  for row in at..@matrix.size { @matrix[row][at] = 0.0 }
}

// The change to the unknowns that would shrink the errors most. More damping makes it shorter.
// Returns none if the errors don't depend on the unknowns, or the damping is too slight to tell.
pub fn Errors.step(self, damping: F64) -> List<F64>? {
  size = @gradient.size
  var trace = 0.0
  for at, row in @matrix { trace += row[at] }

  // Cholesky's factor, and then a substitution each way.
  var factor = copy @matrix
  for row in 0..size {
    factor[row][row] += damping * trace / F64(size)
    for column in 0..=row {
      rest = factor[row][column] - math.dot(factor[row][..column], factor[column][..column])
      if column < row {
        factor[row][column] = rest / factor[column][column]
      } else if rest > 0.0 {
        factor[row][row] = rest.sqrt()
      } else {
        return none
      }
    }
  }

  var change = @gradient.map(slope => -slope)
  for row in 0..size {
    change[row] = (change[row] - math.dot(factor[row][..row], change[..row])) / factor[row][row]
  }

  for row in reverse 0..size {
    change[row] /= factor[row][row]
    for column in 0..row { change[column] -= factor[row][column] * change[row] }
  }

  change
}
