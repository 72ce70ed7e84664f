import ./samples { pair, typed }

// Each shot is a camera and its clock's time. The tolerance is 20.
fn placed(shots: [(Size, Int)], ties: [Tie]) -> List<Int> {
  times = place(shots.map(((camera, time)) => Shot { camera, by_clock: time }), ties, 20)
  times.map(time => time else panic("none is set apart"))
}

test "other pictures move only as far as their own camera's order needs" {
  shots: List<(Size, Int)> = [(0, 90), (0, 95), (0, 95), (0, 99), (0, 101), (1, 97)]
  expect placed(shots, [typed(2, 100)]) == [90, 95, 100, 100, 101, 97]
  expect placed(shots, [typed(2, 92)]) == [90, 92, 92, 99, 101, 97]
}

test "two pictures with one stamp can be typed apart" {
  expect placed([(0, 105), (0, 105)], [typed(0, 100), typed(1, 110)]) == [100, 110]
}

test "typed times that would reverse a camera are given up, and no others are" {
  ties = [typed(0, 110), typed(1, 100), typed(2, 200), pair(0, 3)]
  expect placed([(0, 104), (0, 106), (0, 203), (1, 104)], ties) == [104, 106, 200, 110]
}

test "a typed time is given up if it would push another picture's mark past the tolerance" {
  (other, expected) = each((90, [110, 110, 200, 90].list()), (89, [100, 101, 200, 89].list()))
  ties = [typed(0, 110), pair(1, 3), typed(2, 200)]
  expect placed([(0, 100), (0, 101), (0, 203), (1, other)], ties) == expected
}

test "a typed time that brings a mark's sides together isn't blamed for the other side's" {
  ties = [typed(0, 120), pair(1, 3), typed(2, 95)]
  expect placed([(0, 100), (0, 101), (1, 90), (1, 91)], ties) == [100, 101, 95, 95]
}

test "a pair keeps its clocks' times if one can't have the typed time and is far from it" {
  shots: List<(Size, Int)> = [(0, 100), (1, 115), (2, 129), (2, 130), (3, 130)]
  chain = [typed(0, 100), pair(0, 1), pair(1, 3)].list()
  expect placed(shots, chain) == [100, 100, 100, 100, 130]
  expect placed(shots, chain + [pair(2, 4)]) == [100, 115, 129, 130, 130]
}

test "a picture that's set apart has no time, whatever it's paired with" {
  shots = [Shot { camera: 0, by_clock: none }, Shot { camera: 1, by_clock: none }]
  expect place(shots, [pair(0, 1)], 20) == [none, none]
}
