// Solves linear equations in whole numbers, with no rounding.
//
// Each equation is eliminated as it comes (Bareiss's form of Gauss-Jordan). Every number that's
// kept is a determinant of the given ones, so they stay short, and every division comes out even.
import big { Integer }

// A coefficient for each unknown, and then what the unknowns times those add up to.
pub type Equation = List<Integer>

// An unknown's row has `scale` for that unknown, and zero for each other one that has a row.
pub type System { unknown_count: Size, rows: Map<Size, Equation>, scale: Integer }

pub fn System.new(unknown_count: Size) -> System {
  System { unknown_count, rows: Map(), scale: Integer.from_int(1) }
}

// Passes over an equation that follows from the earlier ones, or that contradicts them.
pub fn System.add(edit self, equation: Equation) {
  added = @reduced(equation)
  unknown = added[..@unknown_count].find_where(each => not each.is_zero()) else return
  for _, edit row in @rows {
    row = List.filled_by(row.size, i => {
      product = row[i].mul(added[unknown]).sub(added[i].mul(row[unknown]))
      product.div_rounded(@scale, :floor) else panic("a scale isn't zero")
    })
  }

  @scale = added[unknown]
  @rows[unknown] = added
}

// Whether the equation follows from those that were added.
pub fn System.implies(self, equation: Equation) -> Bool {
  @reduced(equation).all(each => each.is_zero())
}

// The denominator of every unknown's value, which is positive.
pub fn System.denominator(self) -> Integer { @scale.abs() }

pub fn System.numerator(self, unknown: Size) -> Integer {
  require @rows.size == @unknown_count

  @rows[unknown][@unknown_count].mul_int(@scale.sign())
}

// Returns the equation without the unknowns that have rows.
fn System.reduced(self, equation: Equation) -> Equation {
  require equation.size == @unknown_count + 1

  var rest = equation.map(each => each.mul(@scale))
  for unknown, row in @rows {
    if equation[unknown].is_zero() { continue }
    for i, edit each in rest { each = each.sub(row[i].mul(equation[unknown])) }
  }

  rest
}
