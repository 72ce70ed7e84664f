// Solves linear equations that can't all hold exactly, by least squares.
//
// Each equation is rotated into a triangle as it comes (Givens' QR). The normal equations would be
// shorter, but would lose every digit to one mark that's years away from the others.

// Row i has the coefficients of unknowns i and later, with zeros before them, and then its target.
// `squared_misses` is their sum for the best values.
pub type Equations {
  unknown_count: Size,
  triangle: List<List<F64>>,
  pub readonly squared_misses: F64 = 0.0,
}

pub fn Equations.new(unknown_count: Size) -> Equations {
  triangle = List.filled(unknown_count, List.filled(unknown_count + 1, 0.0))
  Equations { unknown_count, triangle }
}

// Adds the wish that the unknowns, each times its coefficient, add up to `target`.
pub fn Equations.add(edit self, coefficients: [F64], target: F64) {
  require coefficients.size == @unknown_count

  var row = copy coefficients
  row.push(target)
  for i in 0..@unknown_count {
    if row[i] == 0.0 { continue }
    edit kept = @triangle[i]
    length = kept[i].hypot(row[i])
    (cosine, sine) = (kept[i] / length, row[i] / length)
    for j in i..row.size {
      (kept[j], row[j]) = (cosine * kept[j] + sine * row[j], cosine * row[j] - sine * kept[j])
    }
  }

  @squared_misses += row[@unknown_count].powi(2)
}

// Returns the values with the least sum of squared misses. The equations have to settle them all.
pub fn Equations.solve(self) -> List<F64> {
  var values = List.filled(@unknown_count, 0.0)
  for i in reverse 0..@unknown_count {
    row = @triangle[i]
    var rest = row[@unknown_count]
    for j in i + 1..@unknown_count { rest -= row[j] * values[j] }
    values[i] = rest / row[i]
  }

  values
}

// Returns the variance of this combination of the solved values, if each target's variance is 1.
// For an equation that was added, that's its leverage, which is 1 if nothing else bears on it.
pub fn Equations.variance_of(self, coefficients: [F64]) -> F64 {
  require coefficients.size == @unknown_count

  var rest = copy coefficients, variance = 0.0
  for i, row in @triangle {
    if rest[i] == 0.0 { continue }
    part = rest[i] / row[i]
    variance += part * part
    for j in i + 1..@unknown_count { rest[j] -= part * row[j] }
  }

  variance
}
