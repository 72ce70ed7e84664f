import ./races { Race, TestClock }

fn fit_of(race: Race, freedom: Freedom) -> Fit {
  Fit.new(race.setup(), race.marks, race.clocks.map(_ => freedom))
}

fn clocks_of(race: Race, freedom: Freedom) -> List<FittedClock>? {
  fit_of(race, freedom).clocks(race.setup(), race.marks)
}

test "offsets and drifts carry through a camera in between, even from a clock set to 2000" {
  var race = Race {
    clocks: [
      TestClock { ahead: 95.0, gain: 3.0 },
      TestClock { ahead: -844_000_000.0, gain: -8.0 },
      TestClock { ahead: 3_600.0, gain: 20.0 },
    ],
  }

  for minute in [5, 110] {
    race.true_time(0, minute)
    race.same(0, 1, minute + 2)
    race.same(2, 1, minute + 4)
  }

  found = clocks_of(race, :free) else panic("the marks agree")
  for camera in 0..3 { expect race.error_ms(camera, found[camera]) <= 3 }
}

test "a held clock has no drift, and splits the difference between its marks" {
  var race = Race { clocks: [TestClock { ahead: 10.0 }] }
  race.true_time(0, 0, late: 1.0)
  race.true_time(0, 60, late: -1.0)
  found = clocks_of(race, :held) else panic("the marks agree")
  expect found[0].rate == true_rate and race.error_ms(0, found[0]) == 0
}

test "marks don't agree if they need more than the tolerance, or too much drift" {
  for (minute, late, agrees) in [
    (0, 4.0, true),
    (0, 4.1, false),
    (60, 29.0, true),
    (60, 35.0, false),
  ] {
    var race = Race { clocks: [TestClock {}] }
    race.true_time(0, 0)
    race.true_time(0, minute, late)
    expect (clocks_of(race, :bounded) is not none) == agrees
  }
}

test "marks can contradict each other with no true time in reach" {
  var race = Race { clocks: [TestClock {}, TestClock { ahead: 500.0 }, TestClock {}] }
  race.same(0, 1, 10)
  expect clocks_of(race, :bounded) is not none

  race.same(0, 1, 11, late: 60.0)
  expect clocks_of(race, :bounded) is none
}

test "the wrong mark has the most strain, and one that nothing checks has none" {
  var race = Race { clocks: [TestClock {}, TestClock { ahead: 77.0 }] }
  race.true_time(0, 0)
  race.true_time(0, 30)
  race.true_time(0, 60)
  race.true_time(0, 120, late: 300.0)
  race.same(0, 1, 45)
  fit = fit_of(race, :bounded)
  expect race.marks.find_max_by(mark => fit.strain(mark)) == 3
  expect fit.strain(race.marks[4]) < 1e-6
}

test "two true times an hour apart give the drift to about 1.4 seconds an hour" {
  var race = Race { clocks: [TestClock {}] }
  race.true_time(0, 0)
  expect fit_of(race, :free).drift_error(0) > 1_000.0

  race.true_time(0, 60)
  expect (fit_of(race, :free).drift_error(0) - 2.0.sqrt()).abs() < 0.001
}
