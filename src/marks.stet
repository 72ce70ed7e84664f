// What the organizer knows: that two clocks showed these times at one moment.
import ./units { Millis }

// Clocks are numbered like the cameras. True time counts as one more clock, after the last camera,
// so a true time is just another mark.
pub data Reading { clock: Size, shown: Millis }

// `line` is where it stands in the marks file. Only `second` may be on the true clock.
pub data Mark { line: Size, first: Reading, second: Reading }

pub fn Mark.joins(self, one: Int, other: Int) -> Bool {
  (@first.clock == one and @second.clock == other)
    or (@first.clock == other and @second.clock == one)
}

// Returns what this clock showed, if it's one of the mark's two.
pub fn Mark.shown_by(self, clock: Int) -> Millis? {
  [@first, @second].first_where(reading => reading.clock == clock)?.shown
}

pub fn Mark.touches(self, clock: Int) -> Bool { @first.clock == clock or @second.clock == clock }
