import random
import ./chains
import ./estimate { estimate }
import ./races { FewExtremes, Race, TestClock, extreme_marks, extreme_outings }
import ./units { SecondsPerHour }

// These races are small enough to try every set, so the search for larger ones is run beside that.
fn verdicts_of(race: Race) -> List<Verdict> {
  verdicts = judge(race.setup(), race.marks).verdicts
  expect verdicts_by_search(race.setup(), race.marks) == verdicts
  verdicts
}

fn verdicts_by_search(setup: Setup, marks: [Mark]) -> List<Verdict> {
  rivals = Rivals { best: best_by_search(setup, marks), was_searched: true }
  judgment_given(setup, marks, rivals).verdicts
}

// One camera, with true times that are each a minute of the race and an error in seconds.
fn verdicts_of_true_times(true_times: [(Int, F64)]) -> List<Verdict> {
  var race = Race { clocks: [TestClock { ahead: 61.0 }] }
  for (minute, late) in true_times { race.true_time(0, minute, late) }
  verdicts_of(race)
}

expect verdicts_of_true_times([]) == []
expect verdicts_of_true_times([(0, 0.9), (1, -0.9), (90, 0.0)]) == [:trusted, :trusted, :trusted]

test "two marks outvote one, however far off it is" {
  late = each(3.5, -20.0, 3_600.0, 31_536_000.0, -3e10)
  expect verdicts_of_true_times([(0, 0.0), (1, late), (2, 0.0)]) == [:trusted, :wrong, :trusted]
}

test "a tie trusts neither side" {
  expect verdicts_of_true_times([(0, 0.0), (10, 60.0)]) == [:disputed, :disputed]
  for tie in [
    [(0, 0.0), (9, 0.0), (60, 3_600.0), (100, 3_600.0)].list(),
    [(0, 0.0), (1, 100.0), (2, -100.0)].list(),
  ] {
    expect verdicts_of_true_times(tie).all(verdict => verdict is :disputed)
  }
}

test "a wrong mark is likelier than a clock that drifts badly" {
  expect verdicts_of_true_times([(0, 0.0), (60, 20.0), (120, 0.0)]) == [:trusted, :wrong, :trusted]
}

test "every mark of a loop that doesn't close is disputed, until another mark settles it" {
  var race = Race { clocks: [TestClock {}, TestClock { ahead: 40.0 }, TestClock { ahead: -7.0 }] }
  race.same(0, 1, 10)
  race.same(1, 2, 20, late: 300.0)
  race.same(2, 0, 30)
  race.true_time(0, 0)
  expect verdicts_of(race) == [:disputed, :disputed, :disputed, :trusted]

  race.same(1, 2, 40)
  expect verdicts_of(race) == [:trusted, :wrong, :trusted, :trusted, :trusted]
}

test "a mark that names a picture from last year is the one that's blamed" {
  var race = Race { clocks: [TestClock {}, TestClock { ahead: 40.0 }] }
  race.true_time(0, 0)
  race.same(0, 1, 10)
  race.same(0, 1, 50, late: -31_536_000.0)
  race.same(0, 1, 100)
  expect verdicts_of(race) == [:trusted, :trusted, :wrong, :trusted]
}

// Each camera has a true time and a mark with each other camera, and every mark is a little off.
fn check_six_cameras(seed: u32) {
  var rng = random.new(seed)
  var race = Race {
    clocks: List.filled_by(6, _ => {
      TestClock { ahead: F64(rng.between(-90_000, 90_000)), gain: 4.0 * rng.float() - 2.0 }
    }),
  }

  planted = [rng.below(21), rng.below(21)]
  for one in 0..6 {
    for other in one + 1..=6 {
      mistake = if rng.chance(0.5) { rng.between(300, 4_000) } else { -rng.between(300, 90_000) }
      late = if planted.has(race.marks.size) { F64(mistake) } else { rng.float() - 0.5 }
      race.same(one, other, rng.below(120), late)
    }
  }

  expected = List.filled_by(21, i => if planted.has(i) { Verdict.wrong } else { Verdict.trusted })
  expect verdicts_of(race) == expected
}

test "among six well-marked cameras, exactly the planted mistakes are flagged" (seed: u32) {
  check_six_cameras(seed)
}

test "two like mistakes on one camera don't outvote its four good marks" {
  check_six_cameras(878_932_283)
}

// The slow way to find the suspects when one mark is wrong: try doing without each in turn.
fn suspects_by_trying(race: Race) -> List<Bool> {
  if estimate(race.setup(), race.marks) is not none { return race.marks.map(_ => false) }
  race.marks.map(mark => {
    estimate(race.setup(), race.marks.filter(other => other != mark)) is not none
  })
}

test "in sparse races with one mistake, the flagged marks are those that could be it" {
  for seed in 0..300 {
    var rng = random.new(seed)
    cameras = rng.between(1, 5)
    var race = Race {
      clocks: List.filled_by(cameras, _ => TestClock { ahead: F64(rng.between(-900, 900)) }),
    }

    for i in 0..rng.between(3, 12) {
      one = rng.below(cameras)
      other = (one + 1 + rng.below(cameras)) % (cameras + 1)
      race.same(one, other, rng.below(120), if i == 2 { 3_600.0 } else { rng.float() - 0.5 })
    }

    expect verdicts_of(race).map(verdict => verdict is not :trusted) == suspects_by_trying(race)
  }
}

// A mark's two clocks, and how many hours it's off by.
data Edge { one: Size, other: Size, hours: Int }

// Whether each clock can be given a number of hours that meets every mark. This uses no fit.
fn can_all_hold(clock_count: Int, edges: [Edge]) -> Bool {
  var group = List.filled_by(clock_count, clock => clock), hours = List.filled(clock_count, 0)
  for edge in edges {
    (joined, miss) = (group[edge.other], hours[edge.one] + edge.hours - hours[edge.other])
    if joined == group[edge.one] and miss != 0 { return false }
    for clock in 0..clock_count {
      if group[clock] == joined {
        (group[clock], hours[clock]) = (group[edge.one], hours[clock] + miss)
      }
    }
  }

  true
}

// Rule 5, the slow way: any of the fewest marks that would explain it all is under suspicion.
fn verdicts_by_the_rule(clock_count: Int, edges: [Edge]) -> List<Verdict> {
  all = List.filled_by(edges.size, i => i)
  sets = List.filled_by(1 << edges.size, bits => all.filter(i => ((bits >> i) & 1) == 1))
  enough = sets.filter(
    set => can_all_hold(clock_count, all.filter(i => not set.has(i)).map(i => edges[i]))
  )
  fewest = enough.filter(set => set.size == enough.map(each => each.size).min())
  all.map(i => match fewest.count(set => set.has(i)) {
    0 => Verdict.trusted
    n if n == fewest.size => Verdict.wrong
    else => Verdict.disputed
  })
}

test "with several mistakes among few marks, every mark that could be one is flagged" {
  var search_misses = 0
  for seed in 0..400 {
    var rng = random.new(seed), edges = List<Edge>()
    cameras = rng.between(1, 4)
    var race = Race { clocks: List.filled(cameras, TestClock { ahead: 61.0 }) }
    for i in 0..rng.between(4, 9) {
      one = rng.below(cameras)
      other = (one + 1 + rng.below(cameras)) % (cameras + 1)
      hours = if i < 3 { rng.between(-2, 2) } else { 0 }
      race.same(one, other, rng.below(120), 3_600.0 * F64(hours))
      edges.push(Edge { one, other, hours })
    }

    expected = verdicts_by_the_rule(cameras + 1, edges)
    expect judge(race.setup(), race.marks) == Judgment { verdicts: expected, was_searched: false }
    if verdicts_by_search(race.setup(), race.marks) != expected { search_misses += 1 }
  }

  // This is how often the search alone falls short today.
  expect search_misses <= 3
}

test "the search leaves marks that agree, whatever century they're from" (
  given: FewExtremes,
  tolerance_ms: fit.ToleranceMs,
  max_drift: SecondsPerHour,
) {
  all = extreme_marks(given)
  setup = Setup { outings: extreme_outings(), tolerance_ms, max_drift }
  expect agree(setup, trusted_marks(all, verdicts_by_search(setup, all)))
}

test "with six cameras, every set is tried for up to this many mistakes" {
  setup = Race { clocks: List.filled(6, TestClock {}) }.setup()
  expect [14, 20, 30, 75, 400].map(count => largest_tried(setup, count)) == [14, 4, 3, 2, 1]
}

test "more mistakes than can be tried are still found, by the search" {
  var race = Race { clocks: [TestClock { ahead: 61.0 }] }
  for minute in 0..100 {
    race.true_time(0, minute, if minute % 20 == 7 { 600.0 } else { 0.0 })
  }

  expect largest_tried(race.setup(), race.marks.size) < 5
  verdicts = List.filled_by(100, i => if i % 20 == 7 { Verdict.wrong } else { Verdict.trusted })
  expect judge(race.setup(), race.marks) == Judgment { verdicts, was_searched: true }
}

// The fifth and the last mark are the first suspects. Without them the two true times disagree.
test "two marks that only disagree once the suspects are gone are both flagged" {
  var race = Race { clocks: List.filled(3, TestClock { ahead: 61.0 }) }
  for (one, other, minute, late) in [
    (1, 0, 5, 2.0),
    (0, 1, 0, -3.0),
    (0, 2, 0, -3.0),
    (1, 3, 5, -3.0),
    (2, 1, 0, 2.0),
    (0, 3, 5, 0.0),
    (0, 2, 5, 0.0),
    (2, 1, 10, 2.0),
  ] {
    race.same(Size(one), Size(other), minute, late)
  }

  expect judge(Setup { ..race.setup(), max_drift: 5 }, race.marks) == Judgment {
    verdicts: [:trusted, :trusted, :trusted, :disputed, :disputed, :disputed, :trusted, :disputed],
    was_searched: false,
  }
}

// The marks are off by up to twice the tolerance, so leaving some out can upset the others.
test "the order of the lines never decides which marks are flagged" {
  set_time_limit(120s)
  for seed in 0..4_000 {
    var rng = random.new(seed), race = Race { clocks: List.filled(3, TestClock { ahead: 61.0 }) }
    for _ in 0..8 {
      one = rng.below(3)
      race.same(one, (one + 1 + rng.below(3)) % 4, 5 * rng.below(3), F64(rng.between(-4, 4)))
    }

    setup = Setup { ..race.setup(), max_drift: 5 }
    backward = judge(setup, race.marks.reversed())
    expect judge(setup, race.marks).verdicts == backward.verdicts.reversed()
  }
}

// Flags seldom turn on a millisecond, so this compares the doubts that they come from too.
fn check_any_order(race: Race, max_drift: SecondsPerHour, edit rng: random.Rng) {
  var order = List.filled_by(race.clocks.size, camera => Size(camera))
  rng.shuffle(edit order)
  outcomes = [race, race.reordered(order)].map(each => {
    setup = Setup { ..each.setup(), max_drift }
    judged = judge(setup, each.marks)
    flagged = judged.verdicts.map(verdict => verdict is not :trusted)
    (judged, explanations.doubt_without(setup, each.marks, flagged))
  })

  expect outcomes[0] == outcomes[1] or outcomes.all(((judged, _)) => judged.was_searched)
}

test "the order of the cameras never decides which marks are flagged" {
  set_time_limit(120s)
  max_drift: SecondsPerHour = each(5, 30)
  for seed in 0..1_000 {
    var rng = random.new(seed)
    check_any_order(Race.sparse(seed, 4.0, 6.0), max_drift, edit rng)
  }
}

// Whole seconds put many marks just on the tolerance, where the last bit of a fit decides.
test "the order of the cameras doesn't even decide how a fit is rounded" {
  set_time_limit(120s)
  clock_count = each(4, 5)  // With 4, there's no true time.
  for seed in 0..1_000 {
    var rng = random.new(seed), race = Race { clocks: List.filled(4, TestClock { ahead: 61.0 }) }
    for _ in 0..7 {
      one = rng.below(4)
      other = (one + 1 + rng.below(clock_count - 1)) % clock_count
      race.same(one, other, 5 * rng.below(2), F64(rng.between(-4, 4)))
    }

    check_any_order(race, 5, edit rng)
  }
}

test "of just two true times that contradict each other, neither is believed, whatever the pairs" {
  for seed in 0..2_000 {
    var race = Race.sparse(seed, 4.0, 0.0)
    count = race.clocks.size
    race.marks.retain(mark => not mark.touches(count))
    if chains.trace(count, race.marks, 0)[count - 1] is none { continue }

    race.true_time(0, 50)
    race.true_time(count - 1, 70, late: 3_600.0)
    verdicts = judge(Setup { ..race.setup(), max_drift: 5 }, race.marks).verdicts
    expect verdicts.last_items(2) == [:disputed, :disputed]
  }
}
