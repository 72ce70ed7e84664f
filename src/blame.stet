// Finds the marks that contradict the others.
//
// There can be several best explanations, as when three marks form a loop that doesn't close. Then
// nothing says which mark is wrong, so none of them is trusted. They're found by trying every set,
// in explanations.stet, or where the mistakes are too many for that, by search.stet.
import ./estimate { agree }
import ./explanations { Dropped, best_by_trying, is_best, largest_tried, without }
import ./fit { Setup }
import ./marks { Mark }
import ./search { best_by_search }
import ./subsets { size_of }

// A `wrong` mark is in all of the best explanations. A `disputed` one is in just some of them, or
// is in none, and was flagged by `flag_until_agreed` because the other marks still disagreed.
pub type Verdict = trusted | wrong | disputed

// Has a verdict for each mark. If the search decided, a mistake may be among the trusted ones.
pub data Judgment { verdicts: List<Verdict>, was_searched: Bool }

pub fn judge(setup: Setup, marks: [Mark]) -> Judgment {
  claim result.verdicts.size == marks.size

  // The trusted marks agree, and if all of them do, none is flagged.
  claim agree(setup, trusted_marks(marks, result.verdicts))
  claim if agree(setup, marks) {
    result.verdicts.all(verdict => verdict is :trusted) and not result.was_searched
  }

  // Unless the search decided, a mark that could be the mistake is never trusted, and one is only
  // called wrong if no best explanation does without blaming it. Small ones are always all tried.
  claim every dropped: Dropped {
    if not agree(setup, marks)
        and is_best(setup, marks, dropped)
        and (not result.was_searched or size_of(dropped) <= largest_tried(setup, marks.size)) {
      every i, verdict in result.verdicts {
        if dropped[i] { verdict is not :trusted } else { verdict is not :wrong }
      }
    }
  }

  // Where every set is tried, that's all, unless the rest would still disagree.
  claim if best_by_trying(setup, marks, largest_tried(setup, marks.size)) is some(best)
      and agree(setup, without(marks, in_any(marks, best))) {
    not result.was_searched and every i, verdict in result.verdicts {
      verdict is :trusted or best.any(dropped => dropped[i])
    }
  }

  if agree(setup, marks) {
    return Judgment { verdicts: marks.map(_ => Verdict.trusted), was_searched: false }
  }

  judgment_given(setup, marks, Rivals.of(setup, marks))
}

// The best explanations of a contradiction, as far as they were found.
data Rivals { best: List<Dropped>, was_searched: Bool }

fn Rivals.of(setup: Setup, marks: [Mark]) -> Rivals {
  tried = best_by_trying(setup, marks, largest_tried(setup, marks.size))
  Rivals { was_searched: tried is none, best: tried else best_by_search(setup, marks) }
}

pub fn trusted_marks(marks: [Mark], verdicts: [Verdict]) -> List<Mark> {
  without(marks, verdicts.map(verdict => verdict is not :trusted))
}

fn judgment_given(setup: Setup, marks: [Mark], rivals: Rivals) -> Judgment {
  require not rivals.best.is_empty() and rivals.best.all(rival => rival.size == marks.size)
  claim result.verdicts.size == marks.size
  claim agree(setup, trusted_marks(marks, result.verdicts))
  claim result.was_searched or not rivals.was_searched
  claim every i, verdict in result.verdicts {
    (verdict is :wrong) == rivals.best.all(rival => rival[i])
      and (verdict is not :trusted or not rivals.best.any(rival => rival[i]))
  }

  claim if agree(setup, without(marks, in_any(marks, rivals.best))) {
    result.was_searched == rivals.was_searched and every i, verdict in result.verdicts {
      verdict is :trusted or rivals.best.any(rival => rival[i])
    }
  }

  (flagged, was_searched) = flag_until_agreed(setup, marks, in_any(marks, rivals.best))
  verdicts = List.filled_by(marks.size, i => {
    if rivals.best.all(rival => rival[i]) {
      Verdict.wrong
    } else if flagged[i] {
      Verdict.disputed
    } else {
      Verdict.trusted
    }
  })

  prove every i in 0..marks.size {
    if rivals.best[0][i] { flagged[i] }
  }

  Judgment { verdicts, was_searched: rivals.was_searched or was_searched }
}

// Leaving marks out shifts the fit, which can push others over the tolerance. Then the rest are
// judged in the same way. Returns the flags, and whether that took the search.
fn flag_until_agreed(setup: Setup, marks: [Mark], take flagged: Dropped) -> (Dropped, Bool) {
  require flagged.size == marks.size
  claim result.0.size == marks.size and agree(setup, without(marks, result.0))
  claim every i, was_flagged in old flagged { result.0[i] or not was_flagged }
  claim if agree(setup, without(marks, old flagged)) { result == (old flagged, false) }

  var was_searched = false
  loop {
    rest = without(marks, flagged)
    if agree(setup, rest) { return (flagged, was_searched) }

    rivals = Rivals.of(setup, rest)
    was_searched = was_searched or rivals.was_searched
    is_suspect = in_any(rest, rivals.best)
    var in_rest = 0
    for i in 0..marks.size {
      if flagged[i] { continue }
      if is_suspect[in_rest] { flagged[i] = true }
      in_rest += 1
    }
  }
}

fn in_any(marks: [Mark], rivals: [Dropped]) -> Dropped {
  List.filled_by(marks.size, i => rivals.any(rival => rival[i]))
}
