import ./races { Race, TestClock }

// A race's exact clocks, and the fitted ones that they started from.
data Settled { fitted: Estimate, found: List<ExactClock> }

fn settled(race: Race, setup: Setup) -> Settled {
  fitted = estimate.estimate(setup, race.marks) else panic("the marks agree")
  Settled { fitted, found: settle(setup, race.marks, fitted) }
}

fn Settled.time_of(self, reading: Reading) -> Int { @found[reading.clock].true_time(reading.shown) }

fn Settled.meets(self, mark: Mark) -> Bool { @time_of(mark.first) == @time_of(mark.second) }

fn Settled.keeps_fit(self, camera: Size) -> Bool {
  fitted = @fitted.clocks[camera]
  [-9_000_000, -1, 0, 1_234_567, 9_000_000].all(ms => {
    shown = Millis(fitted.pivot + ms)
    @time_of(Reading { clock: camera, shown }) == fitted.true_time(shown)
  })
}

// Camera 0 has an early and a late true time, which are the first two marks.
fn race_with(clocks: List<TestClock>) -> Race {
  var race = Race { clocks }
  for minute in [0, 120] { race.true_time(0, minute) }
  race
}

test "a clock keeps its fit if its marks disagree, or are too close together to settle it" {
  var race = Race { clocks: [TestClock { ahead: 42.0, gain: 1.0 }] }
  for (minute, late) in each(
    [(0, 0.0), (50, 1.0), (120, 0.0)].list(),
    [(0, 0.0), (5, 1.0)].list(),
    [(0, 0.0), (20, 8.0)].list(),
  ) {
    race.true_time(0, minute, late)
  }

  expect settled(race, race.setup()).keeps_fit(0)
}

test "two true times are met, though the pairs between their cameras disagree" {
  var race = Race { clocks: [TestClock { gain: 0.5 }, TestClock { ahead: 77.0, gain: -1.5 }] }
  race.true_time(0, 0)
  race.true_time(1, 120)
  for (minute, late) in [(5, 0.0), (50, 1.0), (115, 0.0)] { race.same(0, 1, minute, late) }
  result = settled(race, race.setup())
  expect race.marks.map(mark => result.meets(mark)) == [true, true, false, false, false]
}

test "a camera that bridges to an unsettled one doesn't unsettle the first" {
  var race = race_with([TestClock { gain: 0.5 }, TestClock { gain: 2.0 }, TestClock { gain: 1.0 }])
  race.same(1, 0, 7)
  race.same(1, 2, 113)
  for (minute, late) in [(0, 0.0), (50, 1.0), (120, 0.0)] { race.true_time(2, minute, late) }
  result = settled(race, race.setup())
  expect race.marks[..4].all(mark => result.meets(mark)) and result.keeps_fit(2)
}

test "close true times don't settle a drift that only a farther camera shows" {
  var race = Race { clocks: [TestClock { gain: 20.0 }, TestClock {}] }
  race.true_time(0, 0)
  race.true_time(0, 15, late: -0.15)
  for minute in [0, 120] { race.same(0, 1, minute) }
  result = settled(race, race.setup())
  expect result.fitted.freedoms == [:free, :held] and result.keeps_fit(0)
}

test "a drift is exact up to the limit, and one past it doesn't unsettle other clocks" {
  (gain, is_allowed) = each((30.0, true), (-30.0, true), (31.5, false), (-31.5, false))
  var race = race_with([TestClock { gain: 0.5 }, TestClock { gain }, TestClock { ahead: 9.0 }])
  for minute in [0, 20] {
    race.true_time(1, minute)
    race.same(2, 1, minute)
  }

  outings = [race.outing(0, 2h), race.outing(1, 20m), race.outing(2, 20m)]
  result = settled(race, Setup { ..race.setup(), outings: outings.list() })
  expect race.marks.map(mark => result.meets(mark))
    == [true, true, is_allowed, true, is_allowed, true]
  expect is_allowed or result.keeps_fit(1)
}

test "true times are met unless that would put another mark past the tolerance" {
  (late, has_room) = each((2.0, true), (2.002, false))
  var race = race_with([TestClock {}, TestClock { ahead: 9.0 }])
  race.same(0, 1, 0, late)
  race.same(0, 1, 10, -late)
  result = settled(race, race.setup())
  expect race.marks.all(mark => holds(race.setup(), result.found, mark))
  expect race.marks[..2].all(mark => result.meets(mark)) == has_room
}
