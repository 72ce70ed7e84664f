// Turns a clock's readings into true times, with nothing rounded on the way. The copies go by this,
// since a time that's rounded by even a nanosecond can land in another second.
import big { Integer }
import ./correction { Correction, Millis, exact_rate }

type Positive = Integer where not it.negative and not it.is_zero()

// A reading's true time is (offset + rate * reading) / denominator, in milliseconds.
pub data Conversion { offset: Integer, rate: Positive, denominator: Positive }

pub fn Conversion.of(correction: Correction) -> Conversion {
  (rate, denominator) = (Integer.from_int(correction.rate), Integer.from_int(exact_rate))
  offset = denominator.mul_int(correction.true_pivot).sub(rate.mul_int(correction.pivot))
  Conversion { offset, rate, denominator }
}

// Returns the millisecond that the reading's true time falls in.
pub fn Conversion.true_time(self, shown: Millis) -> Int {
  claim result == exact_true_time(self, shown)

  division = @offset.add(@rate.mul_int(shown)).div_rem_floor(@denominator)
  division?.quotient.to_int() else panic("a clock's offset and rate are small")
}

pub spec fn exact_true_time(conversion: Conversion, shown: Int) -> Int {
  (conversion.offset.value() + conversion.rate.value() * shown).floor_div(
    conversion.denominator.value()
  )
}

// A later reading never gets an earlier time.
pub proof fn keeps_order(conversion: Conversion, earlier: Int, later: Int) {
  claim if earlier <= later {
    exact_true_time(conversion, earlier) <= exact_true_time(conversion, later)
  }
}
