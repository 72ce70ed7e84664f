// How one clock's readings turn into true times.
import ./units { Millis, SecondsPerHour }

// A corrected time, which may be past the calendar's ends if the marks are absurd.
pub type WideMillis = Int where -(1 << 60) <= it <= 1 << 60

pub const exact_rate = 1_000_000_000

// The true nanoseconds that pass while a clock counts one second. It's positive, so correcting a
// clock can't turn its pictures around.
pub type Rate = Int where exact_rate / 2 <= it <= exact_rate * 3 / 2

// A straight line: the clock showed `pivot` at `true_pivot`, and runs at a steady rate.
pub data Correction { pivot: Millis, true_pivot: WideMillis, rate: Rate = exact_rate }

// The true clock needs no correcting.
pub const unchanged = Correction { pivot: 0, true_pivot: 0 }

pub fn Correction.true_time(self, shown: Millis) -> Int {
  claim result == exact_true_time(self, shown)

  elapsed = (shown - @pivot).mul_div(@rate, exact_rate, :floor) else panic("a Rate is small")
  @true_pivot + elapsed
}

pub spec fn exact_true_time(correction: Correction, shown: Int) -> Int {
  correction.true_pivot + ((shown - correction.pivot) * correction.rate).floor_div(exact_rate)
}

// Returns what the clock showed at a true time.
pub fn Correction.shown_at(self, true_time: Millis) -> Int {
  counted = (true_time - @true_pivot).mul_div(exact_rate, @rate, :half_even)
  @pivot + (counted else panic("a Rate is at least a half"))
}

// Returns the seconds that the clock gains in a true hour, which are negative if it loses.
pub fn Correction.gain_per_hour(self) -> F64 { 3600.0 * F64(exact_rate - @rate) / F64(@rate) }

// Whether the clock gains or loses at most this many seconds in a true hour.
pub fn Correction.drifts_at_most(self, seconds: SecondsPerHour) -> Bool {
  (exact_rate - @rate).abs() * 3_600 <= @rate * seconds
}
