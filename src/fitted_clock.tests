test "a clock that keeps time is only shifted" {
  late = FittedClock { pivot: 1_000, true_pivot: 61_000 }
  expect late.true_time(5_000) == 65_000
  expect late.true_time(-5_000) == 55_000
  expect late.shown_at(65_000) == 5_000
  expect late.gain_per_hour() == 0.0
}

test "a clock that counts five seconds in four gains a quarter of an hour each hour" {
  fast = FittedClock { pivot: 0, true_pivot: 0, rate: 800_000_000 }
  expect fast.true_time(5_000) == 4_000
  expect fast.shown_at(4_000) == 5_000
  expect fast.gain_per_hour() == 900.0
}

test "a corrected time leads back to the reading" (fitted: FittedClock, shown: Millis) {
  true_time = Millis.of(fitted.true_time(shown)) else return
  expect (fitted.shown_at(true_time) - shown).abs() <= 2
}
