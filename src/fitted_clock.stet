// A clock as the best fit of the marks has it, with its offset and rate rounded. The flags and the
// report go by this, and the copies by an ExactClock, which is worked out from it.
import ./units { Millis, SecondsPerHour }

// A corrected time, which may be past the calendar's ends if the marks are absurd.
pub type WideMillis = Int where -(1 << 60) <= it <= 1 << 60

pub const true_rate = 1_000_000_000

// The true nanoseconds that pass while a clock counts one second. It's positive, so correcting a
// clock can't turn its pictures around.
pub type Rate = Int where true_rate / 2 <= it <= true_rate * 3 / 2

// A straight line: the clock showed `pivot` at `true_pivot`, and runs at a steady rate.
pub data FittedClock { pivot: Millis, true_pivot: WideMillis, rate: Rate = true_rate }

// The true clock needs no correcting.
pub const unchanged = FittedClock { pivot: 0, true_pivot: 0 }

pub fn FittedClock.true_time(self, shown: Millis) -> Int {
  claim result == true_time_by(self, shown)

  elapsed = (shown - @pivot).mul_div(@rate, true_rate, :floor) else panic("a Rate is small")
  @true_pivot + elapsed
}

pub spec fn true_time_by(fitted: FittedClock, shown: Int) -> Int {
  fitted.true_pivot + ((shown - fitted.pivot) * fitted.rate).floor_div(true_rate)
}

// Returns what the clock showed at a true time.
pub fn FittedClock.shown_at(self, true_time: Millis) -> Int {
  counted = (true_time - @true_pivot).mul_div(true_rate, @rate, :half_even)
  @pivot + (counted else panic("a Rate is at least a half"))
}

// Returns the seconds that the clock gains in a true hour, which are negative if it loses.
pub fn FittedClock.gain_per_hour(self) -> F64 { 3600.0 * F64(true_rate - @rate) / F64(@rate) }

// Whether the clock gains or loses at most this many seconds in a true hour.
pub fn FittedClock.drifts_at_most(self, seconds: SecondsPerHour) -> Bool {
  (true_rate - @rate).abs() * 3_600 <= @rate * seconds
}
