import ./samples { pair, typed }

fn times_of(ties: [Tie]) -> List<(Int, Int)> {
  pins_of(ties).map(pin => (Int(pin.picture), Int(pin.time))).sorted()
}

expect times_of([pair(0, 1)]) == []

test "a typed time goes along a chain of pairs, whichever way they're written" {
  expect times_of([pair(3, 2), pair(1, 2), pair(1, 0), typed(0, 9), pair(4, 5)])
    == [(0, 9), (1, 9), (2, 9), (3, 9)]
}

test "a moment that has two typed times gets neither, unless they're the same" {
  expect times_of([typed(0, 9), pair(0, 1), typed(1, 8), typed(2, 9)]) == [(2, 9)]
  expect times_of([typed(0, 9), typed(0, 8)]) == []
  expect times_of([typed(0, 9), pair(0, 1), typed(1, 9)]) == [(0, 9), (1, 9)]
}
