// The arithmetic behind `gap_is_widest_at_the_ends`.
part of conversion

// The gap times both clocks' denominators, which is a straight line.
spec fn unrounded_gap(conversion: Conversion, fitted: Correction, shown: Int) -> Int {
  (conversion.offset.value() + conversion.rate.value() * shown) * exact_rate
    - (fitted.true_pivot * exact_rate + (shown - fitted.pivot) * fitted.rate)
      * conversion.denominator.value()
}

proof fn rounding_is_small(conversion: Conversion, fitted: Correction, shown: Int) {
  spec unit = conversion.denominator.value() * exact_rate
  claim (unrounded_gap(conversion, fitted, shown) - gap(conversion, fitted, shown) * unit).abs()
    < unit

  denominator = conversion.denominator.value()
  exact = conversion.offset.value() + conversion.rate.value() * shown
  counted = (shown - fitted.pivot) * fitted.rate
  (exact_cut, counted_cut) = (exact.floor_mod(denominator), counted.floor_mod(exact_rate))
  prove unrounded_gap(conversion, fitted, shown) - gap(conversion, fitted, shown) * unit
    == exact_cut * exact_rate - counted_cut * denominator
}
