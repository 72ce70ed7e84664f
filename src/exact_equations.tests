fn equation(numbers: [Int]) -> Equation { numbers.map(number => Integer.from_int(number)) }

fn system_of(unknown_count: Size, equations: [List<Int>]) -> System {
  var system = System.new(unknown_count)
  for numbers in equations { system.add(equation(numbers)) }
  system
}

fn values(system: System) -> List<Text> {
  found = system.values()
  found.numerators.map(numerator => "{numerator}/{found.denominator}")
}

expect values(system_of(2, [[1, 1, 1], [1, -2, 0]])) == ["2/3", "1/3"]

test "the earlier of two equations that contradict each other stands" {
  system = system_of(2, [[0, 1, 5], [0, 2, 11], [0, 3, 15], [1, 1, 2]])
  expect values(system) == ["-3/1", "5/1"]
  expect system.implies(equation([0, 3, 15])) and not system.implies(equation([0, 2, 11]))
}

test "an equation that's left open isn't implied" {
  expect not system_of(2, [[1, 1, 0]]).implies(equation([1, 0, 0]))
}

type FewRows = List<[Int; 4]> where it.size <= 6

test "finds the values that the equations were made from" (rows: FewRows, made_from: [Int; 4]) {
  var system = System.new(4)
  for row in rows + [[1, 0, 0, 0], [0, 1, 0, 0], [0, 0, 1, 0], [0, 0, 0, 1]] {
    var total = Integer.from_int(0)
    for i in 0..4 {
      total = total.add(Integer.from_int(row[i]).mul_int(made_from[i]))
    }

    system.add(equation(row) + [total])
  }

  found = system.values()
  expect found.numerators == made_from.map(value => found.denominator.mul_int(value))
}
