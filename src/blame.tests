import random
import ./races { Race, TestClock }

fn verdicts_of(race: Race) -> List<Verdict> { judge(race.setup(), race.marks) }

// One camera, with true times that are each a minute of the race and an error in seconds.
fn verdicts_of_true_times(true_times: [(Int, F64)]) -> List<Verdict> {
  var race = Race { clocks: [TestClock { ahead: 61.0 }] }
  for (minute, late) in true_times { race.true_time(0, minute, late) }
  verdicts_of(race)
}

expect verdicts_of_true_times([]) == []
expect verdicts_of_true_times([(0, 0.9), (1, -0.9), (90, 0.0)]) == [:trusted, :trusted, :trusted]

test "two marks outvote one, however far off it is" {
  late = each(3.5, -20.0, 3_600.0, 31_536_000.0, -3e10)
  expect verdicts_of_true_times([(0, 0.0), (1, late), (2, 0.0)]) == [:trusted, :wrong, :trusted]
}

test "a tie trusts neither side" {
  expect verdicts_of_true_times([(0, 0.0), (10, 60.0)]) == [:disputed, :disputed]
  for tie in [
    [(0, 0.0), (9, 0.0), (60, 3_600.0), (100, 3_600.0)].list(),
    [(0, 0.0), (1, 100.0), (2, -100.0)].list(),
  ] {
    expect verdicts_of_true_times(tie).all(verdict => verdict is :disputed)
  }
}

test "a wrong mark is likelier than a clock that drifts badly" {
  expect verdicts_of_true_times([(0, 0.0), (60, 20.0), (120, 0.0)]) == [:trusted, :wrong, :trusted]
}

test "every mark of a loop that doesn't close is disputed, until another mark settles it" {
  var race = Race { clocks: [TestClock {}, TestClock { ahead: 40.0 }, TestClock { ahead: -7.0 }] }
  race.same(0, 1, 10)
  race.same(1, 2, 20, late: 300.0)
  race.same(2, 0, 30)
  race.true_time(0, 0)
  expect verdicts_of(race) == [:disputed, :disputed, :disputed, :trusted]

  race.same(1, 2, 40)
  expect verdicts_of(race) == [:trusted, :wrong, :trusted, :trusted, :trusted]
}

test "a mark that names a picture from last year is the one that's blamed" {
  var race = Race { clocks: [TestClock {}, TestClock { ahead: 40.0 }] }
  race.true_time(0, 0)
  race.same(0, 1, 10)
  race.same(0, 1, 50, late: -31_536_000.0)
  race.same(0, 1, 100)
  expect verdicts_of(race) == [:trusted, :trusted, :wrong, :trusted]
}

// Each camera has a true time and a mark with each other camera, and every mark is a little off.
fn check_six_cameras(seed: u32) {
  var rng = random.new(seed)
  var race = Race {
    clocks: List.filled_by(6, _ => {
      TestClock { ahead: F64(rng.between(-90_000, 90_000)), gain: 4.0 * rng.float() - 2.0 }
    }),
  }

  planted = [rng.below(21), rng.below(21)]
  for one in 0..6 {
    for other in one + 1..=6 {
      mistake = if rng.chance(0.5) { rng.between(300, 4_000) } else { -rng.between(300, 90_000) }
      late = if planted.has(race.marks.size) { F64(mistake) } else { rng.float() - 0.5 }
      race.same(one, other, rng.below(120), late)
    }
  }

  expected = List.filled_by(21, i => if planted.has(i) { Verdict.wrong } else { Verdict.trusted })
  expect verdicts_of(race) == expected
}

test "among six well-marked cameras, exactly the planted mistakes are flagged" (seed: u32) {
  check_six_cameras(seed)
}

test "two like mistakes on one camera don't outvote its four good marks" {
  check_six_cameras(878_932_283)
}

// The slow way to find the suspects when one mark is wrong: try doing without each in turn.
fn suspects_by_trying(race: Race) -> List<Bool> {
  if estimate(race.setup(), race.marks) is not none { return race.marks.map(_ => false) }
  race.marks.map(mark => {
    estimate(race.setup(), race.marks.filter(other => other != mark)) is not none
  })
}

test "in sparse races with one mistake, the flagged marks are those that could be it" {
  for seed in 0..300 {
    var rng = random.new(seed)
    cameras = rng.between(1, 5)
    var race = Race {
      clocks: List.filled_by(cameras, _ => TestClock { ahead: F64(rng.between(-900, 900)) }),
    }

    for i in 0..rng.between(3, 12) {
      one = rng.below(cameras)
      other = (one + 1 + rng.below(cameras)) % (cameras + 1)
      race.same(one, other, rng.below(120), if i == 2 { 3_600.0 } else { rng.float() - 0.5 })
    }

    expect verdicts_of(race).map(verdict => verdict is not :trusted) == suspects_by_trying(race)
  }
}
