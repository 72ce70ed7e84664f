// The arithmetic behind `gap_is_widest_at_the_ends`.
part of exact_clock

// The gap times both clocks' denominators, which is a straight line.
spec fn unrounded_gap(exact: ExactClock, fitted: FittedClock, shown: Int) -> Int {
  (exact.offset.value() + exact.rate.value() * shown) * true_rate
    - (fitted.true_pivot * true_rate + (shown - fitted.pivot) * fitted.rate)
      * exact.denominator.value()
}

proof fn rounding_is_small(exact: ExactClock, fitted: FittedClock, shown: Int) {
  spec unit = exact.denominator.value() * true_rate
  claim (unrounded_gap(exact, fitted, shown) - gap(exact, fitted, shown) * unit).abs() < unit

  denominator = exact.denominator.value()
  numerator = exact.offset.value() + exact.rate.value() * shown
  counted = (shown - fitted.pivot) * fitted.rate
  (exact_cut, counted_cut) = (numerator.floor_mod(denominator), counted.floor_mod(true_rate))
  prove unrounded_gap(exact, fitted, shown) - gap(exact, fitted, shown) * unit
    == exact_cut * true_rate - counted_cut * denominator
}
