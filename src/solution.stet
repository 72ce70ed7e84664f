// Puts the solver's steps together, and states what the rest of the program can rely on.
import ./blame { Judgment, Verdict }
import ./chains { Link }
import ./estimate { Drift, agree, estimate, group_agrees }
import ./exact_clock { ExactClock, true_time_by }
import ./fit { Setup }
import ./fitted_clock { FittedClock, unchanged }
import ./groups { Split, split }
import ./marks { Mark, Reading }
import ./settle { settle }
import ./units { Millis }

// `verdicts` has one for each mark.
pub data Solution {
  verdicts: List<Verdict>,
  was_searched: Bool,
  trusted: List<Mark>,
  clocks: Clocks,
}

// `drifts` has one for each camera, and the others one for each clock, which is none if it's set
// apart. The report goes by the fitted clocks, and the copies by the exact ones.
pub data Clocks {
  drifts: List<Drift>,
  links: List<Link?>,
  fitted: List<FittedClock?>,
  exact: List<ExactClock?>,
}

pub fn solve(setup: Setup, marks: [Mark]) -> Solution {
  // Every mark is either flagged or trusted.
  claim result.verdicts.size == marks.size
  claim every i, mark in marks {
    if result.verdicts[i] is :trusted { result.trusted.has(mark) }
  }

  claim every mark in result.trusted {
    any i, given in marks { given == mark and result.verdicts[i] is :trusted }
  }

  // The blame is passed on as it was judged.
  claim blame.judge(setup, marks)
    == Judgment { verdicts: result.verdicts, was_searched: result.was_searched }

  // The trusted marks agree, and the clocks come from those alone.
  claim agree(setup, result.trusted)
  claim if agree(setup, marks) { result.trusted == marks }
  claim result.clocks == taken_at_their_word(setup, result.trusted)

  // A clock is corrected just if a chain of trusted marks ties it to the true clock.
  claim result.clocks.links[setup.true_clock()] is not none
  claim chains.leads_to_root(result.clocks.links, result.trusted, setup.true_clock())
  claim chains.misses_no_clock(result.clocks.links, result.trusted)
  claim result.clocks.fitted.size == result.clocks.links.size
  claim every clock, link in result.clocks.links {
    (result.clocks.fitted[clock] is none) == (link is none)
  }

  // No trusted mark is contradicted by the corrected times, and a true time stays as it's given.
  claim result.clocks.fitted[setup.true_clock()] == unchanged
  claim every mark in result.trusted {
    if result.clocks.fitted[mark.first.clock] is some(first)
        and result.clocks.fitted[mark.second.clock] is some(second) {
      (first.true_time(mark.first.shown) - second.true_time(mark.second.shown)).abs()
        <= setup.tolerance_ms
    }
  }

  // The same goes for the times that the copies get.
  claim result.clocks.exact.size == result.clocks.links.size
  claim every clock, link in result.clocks.links {
    (result.clocks.exact[clock] is none) == (link is none)
  }

  claim every shown: Millis {
    result.clocks.exact[setup.true_clock()] is some(truth) and true_time_by(truth, shown) == shown
  }

  claim every mark in result.trusted {
    if result.clocks.exact[mark.first.clock] is some(first)
        and result.clocks.exact[mark.second.clock] is some(second) {
      (true_time_by(first, mark.first.shown) - true_time_by(second, mark.second.shown)).abs()
        <= setup.tolerance_ms
    }
  }

  // So the two kinds of clock are the same at a true time, and each mark that's further along a
  // chain lets them part by at most twice the tolerance more.
  claim every shown: Millis {
    result.clocks.gap_at(Reading { clock: setup.true_clock(), shown }) == 0
  }

  claim every mark in result.trusted {
    if result.clocks.gap_at(mark.first) is some(first)
        and result.clocks.gap_at(mark.second) is some(second) {
      (first - second).abs() <= 2 * setup.tolerance_ms
    }
  }

  // Neither kind of clock drifts by more than the limit.
  claim every found in result.clocks.fitted {
    if found is some(fitted) { fitted.drifts_at_most(setup.max_drift) }
  }

  claim every found in result.clocks.exact {
    if found is some(exact) { exact.drifts_at_most(setup.max_drift) }
  }

  Judgment { verdicts, was_searched } = blame.judge(setup, marks)
  trusted = blame.trusted_marks(marks, verdicts)
  Solution { verdicts, was_searched, trusted, clocks: taken_at_their_word(setup, trusted) }
}

// A flagged mark moves no clock: deleting them all from the file would change nothing.
pub proof fn flagged_marks_move_no_clock(setup: Setup, marks: [Mark]) {
  claim if solve(setup, marks) returns first and solve(setup, first.trusted) returns again {
    again.trusted == first.trusted and again.clocks == first.clocks
  }
}

spec fn Clocks.gap_at(self, reading: Reading) -> Int? {
  (some(some(exact)), some(some(fitted))) =
    (@exact.get(reading.clock), @fitted.get(reading.clock)) else return none
  exact_clock.gap(exact, fitted, reading.shown)
}

fn taken_at_their_word(setup: Setup, trusted: [Mark]) -> Clocks {
  proved require agree(setup, trusted)

  all = clocks_by_group(setup, trusted)
  links = chains.trace(setup.true_clock() + 1, trusted, setup.true_clock())
  fitted = List<FittedClock?>.filled_by(links.size, clock => {
    if links[clock] is none { none } else { all.fitted[clock] }
  })

  exact = List<ExactClock?>.filled_by(links.size, clock => {
    if links[clock] is none { none } else { all.exact[clock] }
  })

  Clocks { drifts: all.drifts, links, fitted, exact }
}

// Has even the clocks that no chain ties to a true time, whose offsets mean nothing.
data AllClocks { drifts: List<Drift>, fitted: List<FittedClock>, exact: List<ExactClock> }

spec fn AllClocks.suit(self, setup: Setup, marks: [Mark]) -> Bool {
  @fitted.size == setup.true_clock() + 1
    and @exact.size == @fitted.size
    and @fitted[setup.true_clock()] == unchanged
    and (every shown: Millis { true_time_by(@exact[setup.true_clock()], shown) == shown })
    and (every each in @fitted { each.drifts_at_most(setup.max_drift) })
    and (every each in @exact { each.drifts_at_most(setup.max_drift) })
    and every mark in marks { @meet(mark, setup.tolerance_ms) }
}

spec fn AllClocks.meet(self, mark: Mark, tolerance_ms: Int) -> Bool {
  @times_of(mark.first) is some(first)
    and @times_of(mark.second) is some(second)
    and (first.0 - second.0).abs() <= tolerance_ms
    and (first.1 - second.1).abs() <= tolerance_ms
}

spec fn AllClocks.times_of(self, reading: Reading) -> (Int, Int)? {
  (
    fitted_clock.true_time_by(try @fitted.get(reading.clock), reading.shown),
    true_time_by(try @exact.get(reading.clock), reading.shown),
  )
}

fn clocks_by_group(setup: Setup, marks: [Mark]) -> AllClocks {
  proved require agree(setup, marks)
  claim result.suit(setup, marks)

  Split { groups, seats } = split(setup, marks)
  solved = groups.map(group => clocks_of_group(group.setup, group.marks))
  AllClocks {
    drifts: seats.map(seat => solved[seat.group].drifts[seat.clock]),
    fitted: seats.map(seat => solved[seat.group].fitted[seat.clock]) + [unchanged],
    exact: seats.map(seat => solved[seat.group].exact[seat.clock]) + [ExactClock.of(unchanged)],
  }
}

fn clocks_of_group(setup: Setup, marks: [Mark]) -> AllClocks {
  proved require group_agrees(setup, marks)
  claim result.suit(setup, marks)

  estimated = estimate(setup, marks)

  // So the `never` below can't be reached.
  prove estimated is not none
  found = estimated else never
  AllClocks { drifts: found.drifts, fitted: found.clocks, exact: settle(setup, marks, found) }
}

// Returns how much later the mark's first picture is than its other side, if both were corrected.
pub fn Clocks.miss_ms(self, mark: Mark) -> Int? {
  first = try @fitted[mark.first.clock]
  second = try @fitted[mark.second.clock]
  first.true_time(mark.first.shown) - second.true_time(mark.second.shown)
}
