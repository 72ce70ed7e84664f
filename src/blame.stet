// Finds the marks that contradict the others.
//
// An explanation is a set of marks without which the rest agree, and the best are the smallest.
// There can be several, as when three marks form a loop that doesn't close. Then nothing says which
// mark is wrong, so none of them is trusted. Trying every set would take too long, so this finds
// one explanation, and then asks of each of its marks: what if that one is right after all?
import ./estimate { estimate, has_unusual_drift }
import ./fit { Fit, Freedom, Setup }
import ./marks { Mark }

// A `wrong` mark is in all of the best explanations, and a `disputed` one is in some.
pub type Verdict = trusted | wrong | disputed

// `dropped` has positions in the list of marks. `doubt` says how badly the other marks fit, and
// ranks explanations of one size. A mark that misses by the whole tolerance adds 1.
data Explanation { dropped: Set<Int>, doubt: F64 }

// Explanations whose doubts are this close are equally good.
const doubt_margin = 1.0

const doubt_of_unusual_drift = 2.0

// Returns a verdict for each mark. The trusted ones agree with each other.
pub fn judge(setup: Setup, marks: [Mark]) -> List<Verdict> {
  claim result.size == marks.size

  rivals = best_explanations(setup, marks)
  var suspects = Set<Int>()
  for rival in rivals { suspects.add_all(rival.dropped) }

  // Dropping more marks shifts the fit, which can push one that was at the tolerance over it.
  flagged = drop_until_agreed(setup, marks, suspects, Set(), marks.size, :bounded)
    else panic("with every mark dropped, none is left to disagree")

  List.filled_by(marks.size, i => {
    if rivals.all(rival => rival.dropped.has(i)) {
      Verdict.wrong
    } else if flagged.has(i) {
      Verdict.disputed
    } else {
      Verdict.trusted
    }
  })
}

fn best_explanations(setup: Setup, marks: [Mark]) -> List<Explanation> {
  var best = explain(setup, marks, Set(), Set(), marks.size)
    else panic("with every mark dropped, none is left to disagree")

  loop {
    found = explanations_near(setup, marks, best)
    leader = found.min_by(each => (each.dropped.size, each.doubt)) else panic("it has `best`")
    if leader.dropped.size == best.dropped.size and best.doubt <= leader.doubt + doubt_margin {
      return found.filter(each => each.doubt <= leader.doubt + doubt_margin)
    }

    best = leader
  }
}

// Returns `start`, and the explanations that are no larger and come from sparing a suspect. A mark
// that takes the blame in its place gets its turn too, while those before it stay spared.
fn explanations_near(setup: Setup, marks: [Mark], start: Explanation) -> List<Explanation> {
  var found = [start].list(), suspects = copy start.dropped, turns = Deque<(Size, Set<Int>)>()
  for suspect in start.dropped { turns.push_back((0, Set.of([suspect]))) }

  size = start.dropped.size
  while turns.pop_front() is some((from, spared)) {
    still_dropped = found[from].dropped.difference(spared)
    other = explain(setup, marks, still_dropped, spared, 2 * size) else continue
    if other.dropped.size > size { continue }
    for suspect in other.dropped.difference(suspects) {
      turns.push_back((found.size, spared.union(Set.of([suspect]))))
    }

    suspects.add_all(other.dropped)
    found.push(other)
  }

  found
}

// Ranks the marks in two ways, and keeps the better result. With drift, a mistake of hours can hide
// behind absurd drifts, and without it, a clock that really drifts makes good marks look wrong.
fn explain(
  setup: Setup,
  marks: [Mark],
  already_dropped: Set<Int>,
  spared: Set<Int>,
  max_dropped: Int,
) -> Explanation? {
  found = [Freedom.bounded, Freedom.held].filter_map(ranking => {
    too_many =
      try drop_until_agreed(setup, marks, copy already_dropped, spared, max_dropped, ranking)
    dropped = take_back_harmless(setup, marks, too_many)
    doubt = doubt_of(setup, without(marks, dropped))
    Explanation { dropped, doubt }
  })

  found.min_by(each => (each.dropped.size, each.doubt))
}

// Drops the mark with the most strain, over and over. Returns none if that takes too many.
fn drop_until_agreed(
  setup: Setup,
  marks: [Mark],
  take dropped: Set<Int>,
  spared: Set<Int>,
  max_dropped: Int,
  ranking: Freedom,
) -> Set<Int>? {
  while not agree(setup, without(marks, dropped)) {
    if dropped.size >= max_dropped { return none }
    current = fit_all(setup, without(marks, dropped), ranking)
    candidates = positions(marks).filter(i => not dropped.has(i) and not spared.has(i))
    dropped.add(try candidates.max_by(i => current.strain(marks[i])))
  }

  dropped
}

fn take_back_harmless(setup: Setup, marks: [Mark], take dropped: Set<Int>) -> Set<Int> {
  for suspect in dropped.keys() {
    fewer = dropped.difference(Set.of([suspect]))
    if agree(setup, without(marks, fewer)) { dropped = fewer }
  }

  dropped
}

fn doubt_of(setup: Setup, marks: [Mark]) -> F64 {
  corrections = (estimate(setup, marks) else panic("these marks agree")).corrections
  misses = marks.map(mark => F64(fit.miss_ms(corrections, mark)) / F64(setup.tolerance_ms))
  misses.sum(miss => miss * miss)
    + doubt_of_unusual_drift * F64(corrections.count(has_unusual_drift))
}

fn agree(setup: Setup, marks: [Mark]) -> Bool {
  fit_all(setup, marks, :bounded).corrections(setup, marks) is not none
}

fn fit_all(setup: Setup, marks: [Mark], freedom: Freedom) -> Fit {
  Fit.new(setup, marks, setup.spans.map(_ => freedom))
}

fn without(marks: [Mark], dropped: Set<Int>) -> List<Mark> {
  positions(marks).filter(i => not dropped.has(i)).map(i => marks[i])
}

fn positions(marks: [Mark]) -> List<Int> { List.filled_by(marks.size, i => i) }
