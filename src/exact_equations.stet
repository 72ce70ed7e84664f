// Solves linear equations in whole numbers, with no rounding.
//
// Each equation is eliminated as it comes (Bareiss's form of Gauss-Jordan). Every number that's
// kept is a determinant of the given ones, so they stay short, and every division comes out even.
part proofs/exact_equations

import big { Integer }

// A coefficient for each unknown, and then what the unknowns times those add up to.
pub type Equation = List<Integer>

// Each unknown's value is its numerator over the denominator.
pub data Values { numerators: List<Integer>, denominator: Integer }

pub spec fn Values.meet(self, equation: [Integer]) -> Bool { miss(equation, self) == 0 }

// The equation's left side less its right, times the denominator.
spec fn miss(equation: [Integer], values: Values) -> Int {
  last = equation.last() else return 0
  factor = values.numerators.get(equation.size - 1)?.value() else -values.denominator.value()
  miss(equation[..equation.size - 1], values) + last.value() * factor
}

pub type System { pub readonly unknown_count: Size, rows: Map<Size, Equation>, scale: Integer }
  claim @scale.value() != 0
  claim every unknown, row in @rows { unknown < @unknown_count and row.size == @unknown_count + 1 }

  // An unknown's row has `scale` for that unknown, and zero for each other one that has a row.
  claim every unknown, row in @rows {
    every other, _ in @rows {
      row[other].value() == if other == unknown { @scale.value() } else { 0 }
    }
  }

pub spec fn System.allows(self, values: Values) -> Bool {
  values.numerators.size == @unknown_count
    and values.denominator.value() > 0
    and every _, row in @rows { values.meet(row) }
}

pub fn System.new(unknown_count: Size) -> System {
  claim every values: Values {
    result.allows(values)
      == (values.numerators.size == unknown_count and values.denominator.value() > 0)
  }

  System { unknown_count, rows: Map(), scale: Integer.from_int(1) }
}

// Passes over an equation that follows from the earlier ones, or that contradicts them.
pub fn System.add(edit self, equation: Equation) {
  // The earlier equations still hold, and no values are ruled out but those that miss this one.
  claim every values: Values {
    if @allows(values) { (old self).allows(values) }
  }

  claim every values: Values {
    if (old self).allows(values) and values.meet(equation) { @allows(values) }
  }

  // If it can hold along with the earlier ones, it does from now on.
  claim every example: Values {
    every values: Values {
      if (old self).allows(example) and example.meet(equation) and @allows(values) {
        values.meet(equation)
      }
    }
  }

  added = @reduced(equation)
  unknown = added[..@unknown_count].find_where(each => not each.is_zero()) else {
    prove every values: Values {
      if values.numerators.size == @unknown_count {
        miss(added, values) == -added[@unknown_count].value() * values.denominator.value()
      }
    } by {
      has_no_terms(added[..@unknown_count], values)
    }

    return
  }

  @adopt(added, unknown)
}

// Makes `added` the row of an unknown, and takes that unknown out of the other rows.
fn System.adopt(edit self, take added: Equation, unknown: Size) {
  proved require added.size == @unknown_count + 1 and unknown < @unknown_count
  proved require added[unknown].value() != 0
  proved require every other, _ in @rows { added[other].value() == 0 }
  claim every values: Values {
    @allows(values) == ((old self).allows(values) and values.meet(old added))
  }

  spec before = @rows
  for _, edit row in @rows { row = eliminated(row, added, unknown, @scale) }
  prove every key, row in @rows {
    before.has(key) and is_eliminated(row, before[key], added, unknown, @scale)
  }

  prove every key, _ in before { @rows.has(key) and key != unknown }
  prove every key, row in @rows {
    row[unknown].value() == 0 and row[key].value() == added[unknown].value()
  } by {
    keeps_shape(row, before[key], added, unknown, @scale, key)
  }

  prove every key, row in @rows {
    every other, _ in @rows { other == key or row[other].value() == 0 }
  } by {
    keeps_shape(row, before[key], added, unknown, @scale, other)
  }

  prove every values: Values {
    every key, row in @rows {
      if values.meet(added) { values.meet(row) == values.meet(before[key]) }
    }
  } by {
    keeps_solutions(row, before[key], added, unknown, @scale, values)
  }

  @scale = added[unknown]
  @rows[unknown] = added
}

// Whether the equation follows from those that were added.
pub fn System.implies(self, equation: Equation) -> Bool {
  claim if result {
    every values: Values {
      if @allows(values) { values.meet(equation) }
    }
  }

  rest = @reduced(equation)
  prove every values: Values {
    if rest.all(each => each.value() == 0) { miss(rest, values) == 0 }
  }

  rest.all(each => each.is_zero())
}

// The equations have to settle every unknown.
pub fn System.values(self) -> Values {
  require @rows.size == @unknown_count
  claim @allows(result)

  numerators = List.filled_by(@unknown_count, unknown => {
    @rows[unknown][@unknown_count].mul_int(@scale.sign())
  })

  values = Values { numerators, denominator: @scale.abs() }
  prove every unknown, row in @rows { values.meet(row) } by {
    has_one_term(row[..@unknown_count], unknown, values)
  }

  values
}

// Returns the equation without the unknowns that have rows.
fn System.reduced(self, equation: Equation) -> Equation {
  require equation.size == @unknown_count + 1
  claim result.size == equation.size
  claim every unknown, _ in @rows { result[unknown].value() == 0 }
  claim every values: Values {
    if @allows(values) { values.meet(result) == values.meet(equation) }
  }

  var rest = equation.map(each => each.mul(@scale))
  prove every values: Values {
    miss(rest, values) == @scale.value() * miss(equation, values)
  } by {
    is_linear(rest, 1, equation, @scale.value(), equation, 0, values)
  }

  for unknown, row in @rows {
    invariant rest.size == equation.size
    invariant every other, _ in @rows {
      rest[other].value()
        == if _rest.has(other) { equation[other].value() * @scale.value() } else { 0 }
    }

    invariant every values: Values {
      if @allows(values) {
        miss(rest, values) == @scale.value() * miss(equation, values)
      }
    }

    if equation[unknown].is_zero() { continue }
    subtract(edit rest, row, equation[unknown])
  }

  rest
}

fn subtract(edit rest: Equation, row: Equation, times: Integer) {
  require rest.size == row.size
  claim rest.size == row.size
  claim every i, each in rest {
    each.value() == (old rest)[i].value() - row[i].value() * times.value()
  }

  claim every values: Values {
    if values.meet(row) { miss(rest, values) == miss(old rest, values) }
  }

  for i, edit each in rest { each = each.sub(row[i].mul(times)) }
  prove every values: Values {
    miss(rest, values) == miss(old rest, values) - times.value() * miss(row, values)
  } by {
    is_linear(rest, 1, old rest, 1, row, times.value(), values)
  }
}

// Returns the row without the unknown that `added` is for.
fn eliminated(row: Equation, added: Equation, unknown: Size, scale: Integer) -> Equation {
  require row.size == added.size and unknown < row.size
  claim is_eliminated(result, row, added, unknown, scale)

  List.filled_by(row.size, i => {
    divided(row[i].mul(added[unknown]).sub(added[i].mul(row[unknown])), scale)
  })
}

fn divided(number: Integer, scale: Integer) -> Integer {
  claim result.value() * scale.value() == number.value()

  division = number.div_rem_floor(scale) else panic("a scale isn't zero")
  if not division.remainder.is_zero() { panic("Bareiss's divisions come out even") }
  division.quotient
}
