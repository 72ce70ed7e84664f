// The units that times and drifts are counted in.
import time

// What a clock shows, or a true time, in milliseconds since the start of 1970.
pub type Millis = Int where time.min_millis <= it <= time.max_millis

pub type SecondsPerHour = Int where 1 <= it <= 900
