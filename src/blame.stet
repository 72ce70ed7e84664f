// Finds the marks that contradict the others.
//
// An explanation is a set of marks without which the rest agree, and the best are the smallest.
// There can be several, as when three marks form a loop that doesn't close. Then nothing says which
// mark is wrong, so none of them is trusted. Trying every set would take too long, so this finds
// one explanation, and then asks of each of its marks: what if that one is right after all?
import ./estimate { estimate, has_unusual_drift }
import ./fit { Fit, Freedom, Setup }
import ./marks { Mark }

// A `wrong` mark is in all of the best explanations, and a `disputed` one is in some.
pub type Verdict = trusted | wrong | disputed

// `dropped` has positions in the list of marks. `doubt` says how badly the other marks fit, and
// ranks explanations of one size. A mark that misses by the whole tolerance adds 1.
data Explanation { dropped: Set<Int>, doubt: F64 }

// Explanations whose doubts are this close are equally good.
const doubt_margin = 1.0

const doubt_of_unusual_drift = 2.0

// Returns a verdict for each mark. The trusted ones agree with each other.
pub fn judge(setup: Setup, marks: [Mark]) -> List<Verdict> {
  claim result.size == marks.size

  rivals = best_explanations(setup, marks)
  var suspects = Set<Int>()
  for rival in rivals { suspects.add_all(rival.dropped) }

  // Dropping more marks shifts the fit, which can push one that was at the tolerance over it.
  flagged = drop_until_agreed(setup, marks, suspects, Set(), marks.size)
    else panic("with every mark dropped, none is left to disagree")

  List.filled_by(marks.size, i => {
    if rivals.all(rival => rival.dropped.has(i)) {
      Verdict.wrong
    } else if flagged.has(i) {
      Verdict.disputed
    } else {
      Verdict.trusted
    }
  })
}

fn best_explanations(setup: Setup, marks: [Mark]) -> List<Explanation> {
  var best = explain(setup, marks, Set(), Set(), marks.size)
    else panic("with every mark dropped, none is left to disagree")

  loop {
    found = explanations_near(setup, marks, best)
    leader = found.min_by(each => (each.dropped.size, each.doubt)) else panic("it has `best`")
    if leader.dropped.size == best.dropped.size and best.doubt <= leader.doubt + doubt_margin {
      return found.filter(each => each.doubt <= leader.doubt + doubt_margin)
    }

    best = leader
  }
}

// Returns `start`, and the explanations that are no larger and come from sparing a suspect. A mark
// that takes the blame in its place gets its turn too, while those before it stay spared.
fn explanations_near(setup: Setup, marks: [Mark], start: Explanation) -> List<Explanation> {
  var found = [start].list(), suspects = copy start.dropped, turns = Deque<(Size, Set<Int>)>()
  for suspect in start.dropped { turns.push_back((0, Set.of([suspect]))) }

  size = start.dropped.size
  while turns.pop_front() is some((from, spared)) {
    still_dropped = found[from].dropped.difference(spared)
    other = explain(setup, marks, still_dropped, spared, 2 * size) else continue
    if other.dropped.size > size { continue }
    for suspect in other.dropped.difference(suspects) {
      turns.push_back((found.size, spared.union(Set.of([suspect]))))
    }

    suspects.add_all(other.dropped)
    found.push(other)
  }

  found
}

// Drops more marks until the rest agree, and then takes back each that turns out to do no harm.
fn explain(
  setup: Setup,
  marks: [Mark],
  take already_dropped: Set<Int>,
  spared: Set<Int>,
  max_dropped: Int,
) -> Explanation? {
  var dropped = try drop_until_agreed(setup, marks, already_dropped, spared, max_dropped)
  for suspect in dropped.keys() {
    fewer = dropped.difference(Set.of([suspect]))
    kept = without(marks, fewer)
    if bounded_fit(setup, kept).corrections(setup, kept) is not none { dropped = fewer }
  }

  doubt = doubt_of(setup, without(marks, dropped))
  Explanation { dropped, doubt }
}

// Drops the mark with the most strain, over and over. Returns none if that takes too many.
fn drop_until_agreed(
  setup: Setup,
  marks: [Mark],
  take dropped: Set<Int>,
  spared: Set<Int>,
  max_dropped: Int,
) -> Set<Int>? {
  loop {
    kept = without(marks, dropped)
    current = bounded_fit(setup, kept)
    if current.corrections(setup, kept) is not none { return dropped }
    if dropped.size >= max_dropped { return none }

    candidates = positions(marks).filter(i => not dropped.has(i) and not spared.has(i))
    dropped.add(try candidates.max_by(i => current.strain(marks[i])))
  }
}

fn doubt_of(setup: Setup, marks: [Mark]) -> F64 {
  corrections = (estimate(setup, marks) else panic("these marks agree")).corrections
  misses = marks.map(mark => F64(fit.miss_ms(corrections, mark)) / F64(setup.tolerance_ms))
  misses.sum(miss => miss * miss)
    + doubt_of_unusual_drift * F64(corrections.count(has_unusual_drift))
}

fn bounded_fit(setup: Setup, marks: [Mark]) -> Fit {
  Fit.new(setup, marks, setup.spans.map(_ => Freedom.bounded))
}

fn without(marks: [Mark], dropped: Set<Int>) -> List<Mark> {
  positions(marks).filter(i => not dropped.has(i)).map(i => marks[i])
}

fn positions(marks: [Mark]) -> List<Int> { List.filled_by(marks.size, i => i) }
