// A clock whose readings turn into true times with nothing rounded on the way. The copies go by
// this, since a time that a FittedClock rounds by even a nanosecond can land in another second.
part proofs/exact_clock

import big { Integer }
import ./fitted_clock { FittedClock, true_rate }
import ./units { Millis, SecondsPerHour }

// No real clock is this far off. The limit keeps every true time within an Int.
const max_offset_ms = 1 << 61

// A reading's true time is (offset + rate * reading) / denominator, in milliseconds.
pub type ExactClock { offset: Integer, rate: Integer, denominator: Integer }
  claim 0 < @rate.value() <= 2 * @denominator.value()
  claim @offset.value().abs() <= max_offset_ms * @denominator.value()

// Returns none if the clock would drift too much, as one that stands still or runs backward does.
pub fn ExactClock.new(
  offset: Integer,
  rate: Integer,
  denominator: Integer,
  max_drift: SecondsPerHour,
) -> ExactClock? {
  proved require denominator.value() > 0
  claim if result is some(found) { found.drifts_at_most(max_drift) }

  gain = denominator.sub(rate).mul_int(3_600)
  if gain.abs().compare(rate.mul_int(max_drift)) > 0 { return none }
  if offset.abs().compare(denominator.mul_int(max_offset_ms)) > 0 { return none }
  ExactClock { offset, rate, denominator }
}

pub fn ExactClock.of(fitted: FittedClock) -> ExactClock {
  claim every shown: Millis {
    true_time_by(result, shown) == fitted_clock.true_time_by(fitted, shown)
  }

  claim every limit: SecondsPerHour { result.drifts_at_most(limit) == fitted.drifts_at_most(limit) }

  (rate, denominator) = (Integer.from_int(fitted.rate), Integer.from_int(true_rate))
  offset = denominator.mul_int(fitted.true_pivot).sub(rate.mul_int(fitted.pivot))
  ExactClock { offset, rate, denominator }
}

// Whether the clock gains or loses at most this many seconds in a true hour.
pub spec fn ExactClock.drifts_at_most(self, seconds: Int) -> Bool {
  (@denominator.value() - @rate.value()).abs() * 3_600 <= @rate.value() * seconds
}

// Returns the millisecond that the reading's true time falls in.
pub fn ExactClock.true_time(self, shown: Millis) -> Int {
  claim result == true_time_by(self, shown)
  claim result.abs() < 1 << 62

  division = @offset.add(@rate.mul_int(shown)).div_rem_floor(@denominator)

  // So the `never` below can't be reached.
  prove division is some(found) and found.quotient.value().abs() < 1 << 62
  division?.quotient.to_int() else never
}

pub spec fn true_time_by(exact: ExactClock, shown: Int) -> Int {
  (exact.offset.value() + exact.rate.value() * shown).floor_div(exact.denominator.value())
}

// A later reading never gets an earlier time.
pub proof fn keeps_order(exact: ExactClock, earlier: Int, later: Int) {
  claim if earlier <= later { true_time_by(exact, earlier) <= true_time_by(exact, later) }
}

// How much later a reading is by the copies' clock than by the report's.
pub spec fn gap(exact: ExactClock, fitted: FittedClock, shown: Int) -> Int {
  true_time_by(exact, shown) - fitted_clock.true_time_by(fitted, shown)
}

// Between two readings, the clocks are no further apart than at those, but for rounding.
pub proof fn gap_is_widest_at_the_ends(
  exact: ExactClock,
  fitted: FittedClock,
  early: Int,
  shown: Int,
  late: Int,
) {
  require early <= shown <= late
  claim gap(exact, fitted, shown).abs()
    <= max(gap(exact, fitted, early).abs(), gap(exact, fitted, late).abs()) + 1

  unit = exact.denominator.value() * true_rate
  slope = exact.rate.value() * true_rate - exact.denominator.value() * fitted.rate
  (first, middle, last) = (
    unrounded_gap(exact, fitted, early),
    unrounded_gap(exact, fitted, shown),
    unrounded_gap(exact, fitted, late),
  )

  // The gap changes at a steady rate.
  prove middle - first == slope * (shown - early) and last - middle == slope * (late - shown)

  // A straight line is furthest from zero at one of its ends.
  prove first <= middle <= last or last <= middle <= first by { cases slope >= 0 }
  rounding_is_small(exact, fitted, early)
  rounding_is_small(exact, fitted, shown)
  rounding_is_small(exact, fitted, late)
  most = max(gap(exact, fitted, early).abs(), gap(exact, fitted, late).abs())
  prove first.abs() < (most + 1) * unit and last.abs() < (most + 1) * unit
  prove gap(exact, fitted, shown).abs() * unit < (most + 2) * unit
}
