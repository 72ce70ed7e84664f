// Finds the marks that contradict the others.
//
// There can be several best explanations, as when three marks form a loop that doesn't close. Then
// nothing says which mark is wrong, so none of them is trusted. If the mistakes are too many to try
// every set, this finds one explanation, and then asks of each of its marks: what if that one is
// right after all? That search can overlook another explanation that's as good.
import ./estimate { agree }
import ./explanations { Dropped, best_by_trying, doubt_margin, is_best, largest_tried }
import ./fit { Fit, Freedom, Setup }
import ./marks { Mark }
import ./subsets { size_of }

// A `wrong` mark is in all of the best explanations, and a `disputed` one is in some.
pub type Verdict = trusted | wrong | disputed

// `dropped` has positions in the list of marks.
data Explanation { dropped: Set<Int>, doubt: Int }

// Has a verdict for each mark. If the search decided, a mistake may be among the trusted ones.
pub data Judgment { verdicts: List<Verdict>, was_searched: Bool }

pub fn judge(setup: Setup, marks: [Mark]) -> Judgment {
  claim result.verdicts.size == marks.size

  // The trusted marks agree, and if all of them do, none is flagged.
  claim agree(setup, trusted_marks(marks, result.verdicts))
  claim if agree(setup, marks) {
    result.verdicts.all(verdict => verdict is :trusted) and not result.was_searched
  }

  // Unless the search decided, a mark that could be the mistake is never trusted, and one is only
  // called wrong if no best explanation does without blaming it. Small ones are always all tried.
  claim every dropped: Dropped {
    if not agree(setup, marks)
        and is_best(setup, marks, dropped)
        and (not result.was_searched or size_of(dropped) <= largest_tried(setup, marks.size)) {
      every i, verdict in result.verdicts {
        if dropped[i] { verdict is not :trusted } else { verdict is not :wrong }
      }
    }
  }

  // Where every set is tried, that's all, unless the rest would still disagree.
  claim if best_by_trying(setup, marks, largest_tried(setup, marks.size)) is some(best)
      and agree(setup, explanations.without(marks, in_any(marks, best))) {
    not result.was_searched and every i, verdict in result.verdicts {
      verdict is :trusted or best.any(dropped => dropped[i])
    }
  }

  if agree(setup, marks) {
    return Judgment { verdicts: marks.map(_ => Verdict.trusted), was_searched: false }
  }

  judgment_given(setup, marks, Rivals.of(setup, marks))
}

// The best explanations of a contradiction, as far as they were found.
data Rivals { best: List<Dropped>, was_searched: Bool }

fn Rivals.of(setup: Setup, marks: [Mark]) -> Rivals {
  tried = best_by_trying(setup, marks, largest_tried(setup, marks.size))
  Rivals { was_searched: tried is none, best: tried else best_by_search(setup, marks) }
}

pub fn trusted_marks(marks: [Mark], verdicts: [Verdict]) -> List<Mark> {
  explanations.without(marks, verdicts.map(verdict => verdict is not :trusted))
}

fn judgment_given(setup: Setup, marks: [Mark], rivals: Rivals) -> Judgment {
  require not rivals.best.is_empty() and rivals.best.all(rival => rival.size == marks.size)
  claim result.verdicts.size == marks.size
  claim agree(setup, trusted_marks(marks, result.verdicts))
  claim result.was_searched or not rivals.was_searched
  claim every i, verdict in result.verdicts {
    (verdict is :wrong) == rivals.best.all(rival => rival[i])
      and (verdict is not :trusted or not rivals.best.any(rival => rival[i]))
  }

  claim if agree(setup, explanations.without(marks, in_any(marks, rivals.best))) {
    result.was_searched == rivals.was_searched and every i, verdict in result.verdicts {
      verdict is :trusted or rivals.best.any(rival => rival[i])
    }
  }

  (flagged, was_searched) = flag_until_agreed(setup, marks, in_any(marks, rivals.best))
  verdicts = List.filled_by(marks.size, i => {
    if rivals.best.all(rival => rival[i]) {
      Verdict.wrong
    } else if flagged[i] {
      Verdict.disputed
    } else {
      Verdict.trusted
    }
  })

  prove every i in 0..marks.size {
    if rivals.best[0][i] { flagged[i] }
  }

  Judgment { verdicts, was_searched: rivals.was_searched or was_searched }
}

// Leaving marks out shifts the fit, which can push others over the tolerance. Then the rest are
// judged in the same way. Returns the flags, and whether that took the search.
fn flag_until_agreed(setup: Setup, marks: [Mark], take flagged: Dropped) -> (Dropped, Bool) {
  require flagged.size == marks.size
  claim result.0.size == marks.size and agree(setup, explanations.without(marks, result.0))
  claim every i, was_flagged in old flagged { result.0[i] or not was_flagged }
  claim if agree(setup, explanations.without(marks, old flagged)) { result == (old flagged, false) }

  var was_searched = false
  loop {
    rest = explanations.without(marks, flagged)
    if agree(setup, rest) { return (flagged, was_searched) }

    rivals = Rivals.of(setup, rest)
    was_searched = was_searched or rivals.was_searched
    is_suspect = in_any(rest, rivals.best)
    for i, position in positions(marks).filter(at => not flagged[at]) {
      if is_suspect[i] { flagged[position] = true }
    }
  }
}

fn in_any(marks: [Mark], rivals: [Dropped]) -> Dropped {
  List.filled_by(marks.size, i => rivals.any(rival => rival[i]))
}

fn best_by_search(setup: Setup, marks: [Mark]) -> List<Dropped> {
  var best = explain(setup, marks, Set(), Set(), marks.size)
    else panic("with every mark dropped, none is left to disagree")

  loop {
    found = explanations_near(setup, marks, best)
    leader = found.min_by(each => (each.dropped.size, each.doubt)) else panic("it has `best`")
    most_doubt = leader.doubt + doubt_margin(setup)
    if leader.dropped.size == best.dropped.size and best.doubt <= most_doubt {
      return found.filter(each => each.doubt <= most_doubt).map(each => flags(marks, each.dropped))
    }

    best = leader
  }
}

// Returns `start`, and the explanations that are no larger and come from sparing a suspect. A mark
// that takes the blame in its place gets its turn too, while those before it stay spared.
fn explanations_near(setup: Setup, marks: [Mark], start: Explanation) -> List<Explanation> {
  var found = [start].list(), suspects = copy start.dropped, turns = Deque<(Size, Set<Int>)>()
  for suspect in start.dropped { turns.push_back((0, Set.of([suspect]))) }

  size = start.dropped.size
  while turns.pop_front() is some((from, spared)) {
    still_dropped = found[from].dropped.difference(spared)
    other = explain(setup, marks, still_dropped, spared, 2 * size) else continue
    if other.dropped.size > size { continue }
    for suspect in other.dropped.difference(suspects) {
      turns.push_back((found.size, spared.union(Set.of([suspect]))))
    }

    suspects.add_all(other.dropped)
    found.push(other)
  }

  found
}

// Ranks the marks in two ways, and keeps the better result. With drift, a mistake of hours can hide
// behind absurd drifts, and without it, a clock that really drifts makes good marks look wrong.
fn explain(
  setup: Setup,
  marks: [Mark],
  already_dropped: Set<Int>,
  spared: Set<Int>,
  max_dropped: Int,
) -> Explanation? {
  found = [Freedom.bounded, Freedom.held].filter_map(ranking => {
    too_many =
      try drop_until_agreed(setup, marks, copy already_dropped, spared, max_dropped, ranking)
    dropped = take_back_harmless(setup, marks, too_many)
    doubt = explanations.doubt_without(setup, marks, flags(marks, dropped))
      else panic("the other marks agree")

    Explanation { dropped, doubt }
  })

  found.min_by(each => (each.dropped.size, each.doubt))
}

// Drops the mark with the most strain, over and over. Returns none if that takes too many.
fn drop_until_agreed(
  setup: Setup,
  marks: [Mark],
  take dropped: Set<Int>,
  spared: Set<Int>,
  max_dropped: Int,
  ranking: Freedom,
) -> Set<Int>? {
  while not agree(setup, without(marks, dropped)) {
    if dropped.size >= max_dropped { return none }
    current = fit_all(setup, without(marks, dropped), ranking)
    candidates = positions(marks).filter(i => not dropped.has(i) and not spared.has(i))

    // Strains that differ only by rounding are a tie, which each ranking breaks its own way.
    direction = if ranking is :held { 1 } else { -1 }
    dropped.add(try candidates.max_by(i => (F32(current.strain(marks[i])), direction * i)))
  }

  dropped
}

fn take_back_harmless(setup: Setup, marks: [Mark], take dropped: Set<Int>) -> Set<Int> {
  for suspect in dropped.keys() {
    fewer = dropped.difference(Set.of([suspect]))
    if agree(setup, without(marks, fewer)) { dropped = fewer }
  }

  dropped
}

fn fit_all(setup: Setup, marks: [Mark], freedom: Freedom) -> Fit {
  Fit.new(setup, marks, setup.outings.map(_ => freedom))
}

fn without(marks: [Mark], dropped: Set<Int>) -> List<Mark> {
  explanations.without(marks, flags(marks, dropped))
}

fn flags(marks: [Mark], dropped: Set<Int>) -> Dropped {
  List.filled_by(marks.size, i => dropped.has(i))
}

fn positions(marks: [Mark]) -> List<Int> { List.filled_by(marks.size, i => i) }
