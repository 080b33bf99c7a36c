// The little linear algebra that fitting strengths needs. A matrix is a list of its rows.
pub type Matrix = List<List<F64>>

pub fn diagonal(size: Size, value: F64) -> Matrix {
  List.filled_by(size, row => List.filled_by(size, column => if row == column {
    value
  } else {
    0.0
  }))
}

// Gauss-Jordan elimination. The matrix has to be positive definite, so that no rows need swapping.
pub fn inverse(take rows: Matrix) -> Matrix {
  var inverted = diagonal(rows.size, 1.0)
  for pivot in 0..rows.size {
    divisor = rows[pivot][pivot]
    for edit cell in rows[pivot] { cell /= divisor }
    for edit cell in inverted[pivot] { cell /= divisor }

    for row in 0..rows.size {
      if row == pivot { continue }
      factor = rows[row][pivot]
      for column in 0..rows.size {
        rows[row][column] -= factor * rows[pivot][column]
        inverted[row][column] -= factor * inverted[pivot][column]
      }
    }
  }

  inverted
}

expect inverse([[2.0, 1.0], [1.0, 1.0]]) == [[1.0, -1.0], [-1.0, 2.0]]
