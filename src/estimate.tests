import ./races { Race, TestClock }

fn estimate_of(race: Race) -> Estimate {
  estimate(race.setup(), race.marks) else panic("the marks agree")
}

test "one true time gives an offset and no drift" {
  var race = Race { clocks: [TestClock { ahead: 42.0 }] }
  race.true_time(0, 15)
  found = estimate_of(race)
  expect found.drifts == [:unmeasured] and race.error_ms(0, found.clocks[0]) == 0
}

test "true times that are far apart give the exact drift" {
  var race = Race { clocks: [TestClock { ahead: 42.0, gain: each(-29.0, -0.5, 3.0, 12.0) }] }
  race.true_time(0, 20)
  race.true_time(0, 80)
  found = estimate_of(race)
  expect found.drifts == [:measured] and race.error_ms(0, found.clocks[0]) <= 2
}

test "a second of doubt in marks that are close together isn't taken for drift" {
  var race = Race { clocks: [TestClock { ahead: 42.0 }] }
  race.true_time(0, 0, late: 0.5)
  race.true_time(0, each(1, 5, 20), late: -0.5)
  found = estimate_of(race)
  expect found.drifts == [:unmeasured] and race.error_ms(0, found.clocks[0]) == 0
}

test "a drift that the marks can't do without is used, but is rough" {
  var race = Race { clocks: [TestClock { gain: 24.0 }] }
  race.true_time(0, 0)
  race.true_time(0, 20)
  found = estimate_of(race)
  expect found.drifts == [:rough] and has_unusual_drift(found.clocks[0])
}

test "with one true time, drifts are compared with the camera that has it" {
  var race = Race { clocks: [TestClock { ahead: -9.0, gain: 4.0 }, TestClock { ahead: 300.0 }] }
  race.true_time(1, 0)
  race.same(0, 1, 10)
  race.same(0, 1, 100)
  found = estimate_of(race)
  expect found.drifts == [:rough, :unmeasured]
  for camera in 0..2 { expect race.error_ms(camera, found.clocks[camera]) <= 2 }
}

test "marks that contradict each other have no estimate" {
  var race = Race { clocks: [TestClock {}] }
  race.true_time(0, 0)
  race.true_time(0, 10, late: 60.0)
  expect estimate(race.setup(), race.marks) is none
}

test "clocks near the drift limit don't make a drift out of another camera's close marks" {
  var race = Race { clocks: [-20.0, 25.0, 25.0, 25.0, 0.0].list().map(gain => TestClock { gain }) }
  race.true_time(0, 0)
  for camera in 1..4 {
    for minute in [0, 120] { race.same(0, camera, minute) }
  }

  race.true_time(4, 0, late: 0.5)
  race.true_time(4, 2, late: -0.5)
  expect estimate_of(race).drifts == [:rough, :rough, :rough, :rough, :unmeasured]
}
