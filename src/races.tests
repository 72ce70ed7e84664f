// Made-up races whose true times are known, for the solver's tests.
import random
import time
import ./fit { Setup }
import ./fitted_clock { FittedClock }
import ./marks { Mark, Reading }
import ./outings { Outing }
import ./samples { start_ms }
import ./units { Millis }

// A clock that's `ahead` by some seconds at the start, and gains `gain` seconds an hour.
pub data TestClock { ahead: F64 = 0.0, gain: F64 = 0.0 }

pub data Race { clocks: List<TestClock>, marks: List<Mark> = [] }

// Draws up to six cameras, with so few marks that many drifts don't show and some cameras have no
// chain. Clocks gain or lose up to `most_gain`, and marks are off by up to `most_late` seconds.
pub fn Race.sparse(seed: Int, most_gain: F64, most_late: F64) -> Race {
  var rng = random.new(seed)
  cameras = rng.between(1, 6)
  var race = Race {
    clocks: List.filled_by(cameras, _ => {
      TestClock {
        ahead: F64(rng.between(-90_000, 90_000)),
        gain: most_gain * (2.0 * rng.float() - 1.0),
      }
    }),
  }

  for _ in 0..rng.between(1, 2 * cameras + 3) {
    one = rng.below(cameras)
    other = (one + 1 + rng.below(cameras)) % (cameras + 1)
    race.same(one, other, rng.below(120), most_late * (2.0 * rng.float() - 1.0))
  }

  race
}

// Puts two races in one, with the other's cameras after these.
pub fn Race.beside(self, other: Race) -> Race {
  (count, total) = (@clocks.size, @clocks.size + other.clocks.size)
  own = @marks_with(clock => if clock == count { total } else { clock })
  Race { clocks: @clocks + other.clocks, marks: own + other.marks_with(clock => count + clock) }
}

// Puts the cameras in this order, as renaming their folders would.
pub fn Race.reordered(self, order: [Size]) -> Race {
  Race {
    clocks: order.map(camera => @clocks[camera]),
    marks: @marks_with(clock => order.find(clock) else @clocks.size),
  }
}

fn Race.marks_with(self, number_of: fn(Size) -> Size) -> List<Mark> {
  @marks.map(mark => Mark {
    line: mark.line,
    first: Reading { ..mark.first, clock: number_of(mark.first.clock) },
    second: Reading { ..mark.second, clock: number_of(mark.second.clock) },
  })
}

// Each camera takes pictures for two hours.
pub fn Race.setup(self) -> Setup {
  outings = List.filled_by(@clocks.size, camera => @outing(camera, 2h))
  Setup { outings, tolerance_ms: 2_000, max_drift: 30 }
}

pub fn Race.outing(self, camera: Size, length: Duration) -> List<Outing> {
  first = @reading(camera, 0.0).shown
  [Outing { first, last: Millis(first + length.ms()) }]
}

// Three cameras, which took pictures for no time, for two hours and for the whole calendar.
pub fn extreme_outings() -> List<List<Outing>> {
  [
    [Outing { first: 0, last: 0 }],
    [Outing { first: 0, last: 7_200_000 }],
    [Outing { first: time.min_millis, last: time.max_millis }],
  ]
}

pub type Camera = Int where 0 <= it < 3

// Each is a camera, how many clocks to skip to the mark's other one, and what the two showed.
pub type FewExtremes = List<(Camera, Camera, Millis, Millis)> where it.size <= 8

// Returns marks for the cameras of `extreme_outings`.
pub fn extreme_marks(given: FewExtremes) -> List<Mark> {
  given.map(((one, steps, first, second)) => Mark {
    line: 1,
    first: Reading { clock: one, shown: first },
    second: Reading { clock: (one + 1 + steps) % 4, shown: second },
  })
}

// Marks two pictures from a minute of the race. The second was really taken `late` seconds later.
pub fn Race.same(edit self, one: Size, other: Size, minute: Int, late: F64 = 0.0) {
  first = @reading(one, F64(60 * minute))
  second = @reading(other, F64(60 * minute) + late)
  @marks.push(Mark { line: @marks.size + 1, first, second })
}

pub fn Race.true_time(edit self, camera: Size, minute: Int, late: F64 = 0.0) {
  @same(camera, @clocks.size, minute, late)
}

// Returns the most that the fitted clock is off during the two hours, in milliseconds.
pub fn Race.error_ms(self, camera: Size, fitted: FittedClock) -> Int {
  [0, 7_200]
      .map(second => {
        corrected = fitted.true_time(@reading(camera, F64(second)).shown)
        (corrected - (start_ms + 1_000 * second)).abs()
      })
      .max()
    else panic("there are two")
}

pub fn Race.reading(self, clock: Size, second: F64) -> Reading {
  error = @clocks.get(clock) else TestClock {}
  shown = (1000.0 * (second + error.ahead + error.gain * second / 3600.0)).round().to_int()
  Reading { clock, shown: Millis(start_ms + (shown else panic("a small number"))) }
}
