// Holds the drifts of races with few marks to the truth, in the report and in the copies.
import random
import ./races { Race, TestClock }
import ./solution { Solution, solve }

// Returns the seconds that a camera gains in an hour by each kind of clock, less what it truly
// does.
fn drift_errors(race: Race, found: Solution, camera: Size) -> List<F64> {
  (some(fitted), some(exact)) = (found.clocks.fitted[camera], found.clocks.exact[camera]) else {
    panic("the camera has a chain")
  }

  (early, late) = (race.reading(camera, 0.0).shown, race.reading(camera, 360_000.0).shown)
  passed = exact.true_time(late) - exact.true_time(early)
  by_copies = 3_600.0 * F64(late - early - passed) / F64(passed)
  [fitted.gain_per_hour(), by_copies].map(gain => gain - race.clocks[camera].gain)
}

// The fewest marks that can show every drift: an early and a late one for each link of a chain.
// They're 90 minutes apart, so each link can add twice a mark's error in that time.
test "two marks a link give each drift along a chain, as closely as the marks allow" {
  most_late = each(0.0, 0.5, 1.0)
  for seed in 0..100 {
    var rng = random.new(seed)
    var race = Race {
      clocks: List.filled_by(3, _ => TestClock {
        ahead: F64(rng.between(-90_000, 90_000)),
        gain: F64(rng.between(-250, 250)) / 10.0,
      }),
    }

    for camera in 0..3 {
      for minute in [5 * camera, 90 + 5 * camera] {
        race.same(
          camera,
          if camera == 0 { 3 } else { camera - 1 },
          minute,
          most_late * F64(rng.between(-1, 1)),
        )
      }
    }

    found = solve(race.setup(), race.marks)
    expect found.trusted == race.marks and found.clocks.drifts == [:measured, :measured, :measured]
    for camera in 0..3 {
      // The 2% is for clocks that count faster than true time, and stamps are rounded.
      limit = F64(camera + 1) * 2.0 * (1.02 * most_late + 0.001) / 1.5
      expect drift_errors(race, found, camera).all(error => error.abs() <= limit)
    }
  }
}

test "with one true time, the drifts are all off by that of the camera which has it" {
  var race = Race {
    clocks: [TestClock { gain: 3.0 }, TestClock { gain: -9.0 }, TestClock { gain: 20.0 }],
  }

  race.true_time(0, 60)
  for minute in [0, 120] {
    race.same(1, 0, minute)
    race.same(2, 1, minute)
  }

  found = solve(race.setup(), race.marks)
  expect found.clocks.drifts == [:unmeasured, :rough, :rough]
  for camera in 0..3 {
    expect drift_errors(race, found, camera).all(error => (error + 3.0).abs() < 0.02)
  }
}

// Here the marks are right, so they miss only where a drift that doesn't show was taken for none.
// A measured drift may then gain or lose, in the camera's two hours, six times those misses.
test "however few the marks, a measured drift is the true one, and an unmeasured one is none" {
  var measured = 0, exact = 0
  for seed in 0..1_000 {
    race = Race.sparse(seed, most_gain: 4.0, most_late: 0.0)
    found = solve(race.setup(), race.marks)
    expect found.trusted == race.marks
    for camera, drift in found.clocks.drifts {
      if found.clocks.links[camera] is none { continue }
      errors = drift_errors(race, found, camera)
      match drift {
        :unmeasured => expect errors.all(error => error == -race.clocks[camera].gain)
        :rough => {}
        :measured => {
          limits = misses(found).map(miss => 6.0 * (miss + 0.002) / 2.0)
          expect errors[0].abs() <= limits[0] and errors[1].abs() <= limits[1]
          measured += 1
          if errors.all(error => error.abs() < 0.05) { exact += 1 }
        }
      }
    }
  }

  // So a solver that measured fewer drifts, or measured them worse, wouldn't pass.
  expect measured >= 585 and exact >= 467
}

// Returns the root of the summed squares of the marks' misses, in seconds, by each kind of clock.
fn misses(found: Solution) -> List<F64> {
  var fitted = 0, exact = 0
  for mark in found.trusted {
    (some(first), some(second)) =
      (found.clocks.exact[mark.first.clock], found.clocks.exact[mark.second.clock]) else continue
    fitted += (found.clocks.miss_ms(mark) else panic("both are corrected")).pow(2)
    exact += (first.true_time(mark.first.shown) - second.true_time(mark.second.shown)).pow(2)
  }

  [fitted, exact].map(squares => F64(squares).sqrt() / 1_000.0)
}
