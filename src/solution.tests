import random
import ./races { Camera, FewExtremes, Race, TestClock, extreme_marks, extreme_outings }
import ./units { SecondsPerHour }

test "a camera whose only chain is disputed is set apart, with those beyond it" {
  var race = Race { clocks: List.filled(4, TestClock { ahead: 30.0 }) }
  race.true_time(0, 0)
  race.same(0, 1, 10)
  race.same(1, 2, 20)
  found = solve(race.setup(), race.marks)
  expect found.clocks.fitted[..4].map(each => each is not none) == [true, true, true, false]

  race.same(0, 1, 15, late: 600.0)
  again = solve(race.setup(), race.marks)
  expect again.verdicts == [:trusted, :disputed, :trusted, :disputed]
  expect again.clocks.fitted[..4].map(each => each is not none) == [true, false, false, false]
}

test "a wrong mark's miss is measured against the others" {
  var race = Race { clocks: [TestClock { ahead: 30.0 }] }
  race.true_time(0, 0)
  race.true_time(0, 100)
  race.true_time(0, 5, late: 3_600.0)
  race.true_time(0, 50)
  expect solve(race.setup(), race.marks).clocks.miss_ms(race.marks[2]) == -3_600_000
}

type Minute = Int where 0 <= it <= 120
type FewMarks = List<(Camera, Camera, Minute, i32)> where it.size <= 10

// The errors run from a tenth of a second to several years.
test "the clocks are the same without the flagged marks" (given: FewMarks) {
  var race = Race { clocks: List.filled(3, TestClock { ahead: 30.0, gain: 1.0 }) }
  for (one, steps, minute, late) in given {
    race.same(one, (one + 1 + steps) % 4, minute, F64(late) / 10.0)
  }

  found = solve(race.setup(), race.marks)
  again = solve(race.setup(), found.trusted)
  expect again.trusted == found.trusted and again.clocks.fitted == found.clocks.fitted
}

test "readings from any century are solved, and true time stays as it is" (
  given: FewExtremes,
  tolerance_ms: fit.ToleranceMs,
  max_drift: SecondsPerHour,
) {
  found = solve(Setup { outings: extreme_outings(), tolerance_ms, max_drift }, extreme_marks(given))
  expect found.clocks.fitted[3] == FittedClock { pivot: 0, true_pivot: 0 }
}

test "a camera's only mark is met exactly, however the others disagree" (
  given: FewMarks,
  at: Minute,
) {
  var race = Race { clocks: List.filled(4, TestClock { ahead: 30.0, gain: 0.7 }) }
  for (one, steps, minute, late) in given {
    other = (one + 1 + steps) % 4
    race.same(one, if other == 3 { 4 } else { other }, minute, F64(late) / 10.0)
  }

  race.same(3, 0, at)
  only = race.marks[given.size]
  found = solve(race.setup(), race.marks).clocks.exact
  expect found[3]?.true_time(only.first.shown) == found[0]?.true_time(only.second.shown)
}

// Returns how far apart the report's and the copies' clocks get, from first picture to last.
fn widest_gap_ms(race: Race) -> Int {
  found = solve(race.setup(), race.marks)
  var widest = 0
  for camera in 0..race.clocks.size {
    (some(fitted), some(exact)) =
      (found.clocks.fitted[camera], found.clocks.exact[camera]) else continue
    for second in [0.0, 7_200.0] {
      shown = race.reading(camera, second).shown
      widest = max(widest, (exact.true_time(shown) - fitted.true_time(shown)).abs())
    }
  }

  widest
}

test "if the marks are right and no clock drifts, the report and the copies are the same" {
  for seed in 0..300 { expect widest_gap_ms(Race.sparse(seed, 0.0, 0.0)) == 0 }
}

// These limits are what was measured, and README.md gives them.
test "if marks are up to a second off, the report and the copies seldom part, and never by much" {
  gaps = List.filled_by(1_000, seed => widest_gap_ms(Race.sparse(seed, 2.0, 1.0)))
  expect gaps.count(gap => gap > 100) <= 16 and gaps.count(gap => gap > 1_000) <= 5
  expect gaps.all(gap => gap < 5_000)
}

test "right marks aren't flagged when one clock loses much and the others gain much" {
  var race = Race { clocks: [-20.0, 25.0, 25.0, 25.0].list().map(gain => TestClock { gain }) }
  race.true_time(0, 0)
  for camera in 1..4 {
    for minute in [0, 120] { race.same(0, camera, minute) }
  }

  found = solve(race.setup(), race.marks)
  expect found.verdicts.all(verdict => verdict is :trusted)
  expect found.clocks.links.all(link => link is not none)
}

// The claim about marks that agree goes by the fit. This goes by the clocks that made the marks.
fn check_right_marks(seed: Int, max_drift: SecondsPerHour) {
  var rng = random.new(seed), race = Race.sparse(seed, 0.0, 0.0)

  // Half of the clocks are as near to the limit as is promised.
  for edit clock in race.clocks {
    share = if rng.chance(0.5) { 0.95 } else { 0.95 * rng.float() }
    clock.gain = F64(max_drift) * if rng.chance(0.5) { share } else { -share }
  }

  for mark in replace(edit race.marks, []) {
    race.same(mark.first.clock, mark.second.clock, rng.below(120))
  }

  expect solve(Setup { ..race.setup(), max_drift }, race.marks).trusted == race.marks
}

test "right marks are never flagged, if every clock's drift is within the limit" {
  max_drift: SecondsPerHour = each(2, 5, 30, 900)
  for seed in 0..1_000 { check_right_marks(seed, max_drift) }
}

test "right marks aren't flagged where easing is slow, or overshoots" {
  for seed in [1_231, 4_573, 6_885] { check_right_marks(seed, 900) }
  check_right_marks(22_291, 30)
}

// Returns what the report and the copies get from each of these cameras' clocks.
fn clocks_of(race: Race, found: Solution) -> List<(Drift, FittedClock?, Int?, Int?)> {
  List.filled_by(race.clocks.size, camera => {
    times = [0.0, 7_200.0].map(second => {
      found.clocks.exact[camera]?.true_time(race.reading(camera, second).shown)
    })

    (found.clocks.drifts[camera], found.clocks.fitted[camera], times[0], times[1])
  })
}

fn solve_within(race: Race, tolerance_ms: fit.ToleranceMs) -> Solution {
  solve(Setup { ..race.setup(), tolerance_ms, max_drift: 5 }, race.marks)
}

test "cameras get the very clocks that they'd get without the others that no pair joins them to" {
  set_time_limit(120s)
  (tolerance_ms, most_late) = each((2_000, 0.8), (2_000, 3.0), (5_000, 3.0), (60_000, 20.0))
  for seed in 0..500 {
    races = [2 * seed, 2 * seed + 1].map(own_seed => {
      drawn = Race.sparse(own_seed, 4.5, most_late)
      Race { ..drawn, marks: solve_within(drawn, tolerance_ms).trusted }
    })

    both = races[0].beside(races[1])
    together = solve_within(both, tolerance_ms)
    expect together.trusted == both.marks
    expect clocks_of(both, together)
      == races.flat_map(race => clocks_of(race, solve_within(race, tolerance_ms)))
  }
}
