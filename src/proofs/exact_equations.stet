// The algebra behind the claims on a System.
part of exact_equations

spec fn is_eliminated(
  now: [Integer],
  row: [Integer],
  added: [Integer],
  unknown: Int,
  scale: Integer,
) -> Bool {
  now.size == row.size
    and added.size == row.size
    and 0 <= unknown < row.size
    and every i in 0..row.size {
      now[i].value() * scale.value()
        == row[i].value() * added[unknown].value() - added[i].value() * row[unknown].value()
    }
}

proof fn keeps_shape(
  now: [Integer],
  row: [Integer],
  added: [Integer],
  unknown: Int,
  scale: Integer,
  at: Int,
) {
  require is_eliminated(now, row, added, unknown, scale) and scale.value() != 0
  require 0 <= at < row.size and added[at].value() == 0
  claim now[unknown].value() == 0
  claim if row[at].value() == 0 { now[at].value() == 0 }
  claim if row[at].value() == scale.value() { now[at].value() == added[unknown].value() }
}

proof fn keeps_solutions(
  now: [Integer],
  row: [Integer],
  added: [Integer],
  unknown: Int,
  scale: Integer,
  values: Values,
) {
  require is_eliminated(now, row, added, unknown, scale)
  require scale.value() != 0 and added[unknown].value() != 0
  claim if values.meet(added) { values.meet(now) == values.meet(row) }

  is_linear(now, scale.value(), row, added[unknown].value(), added, row[unknown].value(), values)
}

// If r times c is p times a less q times b, the same goes for their misses.
proof fn is_linear(
  c: [Integer],
  r: Int,
  a: [Integer],
  p: Int,
  b: [Integer],
  q: Int,
  values: Values,
) {
  require a.size == c.size and b.size == c.size
  require every i in 0..c.size { c[i].value() * r == a[i].value() * p - b[i].value() * q }
  claim r * miss(c, values) == p * miss(a, values) - q * miss(b, values)

  if c.size > 0 {
    last = c.size - 1
    is_linear(c[..last], r, a[..last], p, b[..last], q, values)
  }
}

proof fn has_no_terms(terms: [Integer], values: Values) {
  require every term in terms { term.value() == 0 }
  claim miss(terms, values) == 0

  if terms.size > 0 { has_no_terms(terms[..terms.size - 1], values) }
}

proof fn has_one_term(terms: [Integer], unknown: Int, values: Values) {
  require 0 <= unknown < terms.size <= values.numerators.size
  require every i, term in terms { i == unknown or term.value() == 0 }
  claim miss(terms, values) == terms[unknown].value() * values.numerators[unknown].value()

  last = terms.size - 1
  if unknown < last { has_one_term(terms[..last], unknown, values) }
}
