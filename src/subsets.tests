expect choices(3, 2) == [[true, true, false], [true, false, true], [false, true, true]]

test largest_size {
  0, 0       => 0
  10, 10     => 0
  10, 11     => 1
  10, 55     => 1
  10, 56     => 2
  10, 1_023  => 9
  10, 1_024  => 10
  100_000, 5 => 0
}
