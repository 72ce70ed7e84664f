test "a correction's conversion gives the same times" (correction: Correction, shown: Millis) {
  expect Conversion.of(correction).true_time(shown) == correction.true_time(shown)
}

test "a time is cut to the earlier millisecond, before 1970 too" {
  (zero, one, three) = (Integer.from_int(0), Integer.from_int(1), Integer.from_int(3))
  third = Conversion { offset: zero, rate: one, denominator: three }
  expect [-4, -3, -1, 0, 2, 3].map(shown => third.true_time(Millis(shown))) == [-2, -1, -1, 0, 0, 1]
}
