test "an exact clock that's made from a fitted one gives the same times" (
  fitted: FittedClock,
  shown: Millis,
) {
  expect ExactClock.of(fitted).true_time(shown) == fitted.true_time(shown)
}

test "a time is cut to the earlier millisecond, before 1970 too" {
  (zero, one, three) = (Integer.from_int(0), Integer.from_int(1), Integer.from_int(3))
  third = ExactClock { offset: zero, rate: one, denominator: three }
  expect [-4, -3, -1, 0, 2, 3].map(shown => third.true_time(Millis(shown))) == [-2, -1, -1, 0, 0, 1]
}

// The clock counts `counted` seconds in a true hour.
fn is_allowed(counted: Int, offset_ms: Int = 0) -> Bool {
  (rate, denominator) =
    (Integer.from_int(3_600 * counted.sign()), Integer.from_int(max(counted.abs(), 1)))
  ExactClock.new(denominator.mul_int(offset_ms), rate, denominator, 30) is not none
}

test "a clock may drift up to the limit, but not stand still, run backward or be aeons off" {
  expect [3_570, 3_600, 3_630].all(counted => is_allowed(counted))
  expect not [3_569, 3_631, 0, -3_600].any(counted => is_allowed(counted))
  expect is_allowed(3_600, 1 << 61) and not is_allowed(3_600, -(1 << 61) - 1)
}
