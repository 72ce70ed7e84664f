// Says which explanations of a contradiction are the best, and finds them all if they're small.
//
// An explanation is a set of marks without which the rest agree. The best are the smallest, and
// among those, the ones that leave little more doubt than any other.
import ./estimate { alternatives, has_unusual_drift }
import ./fit { Setup }
import ./fitted_clock { FittedClock }
import ./groups { split }
import ./marks { Mark }
import ./subsets { size_of }

// A flag for each mark, which says whether it's in the set.
pub type Dropped = List<Bool>

pub spec fn is_best(setup: Setup, marks: [Mark], dropped: [Bool]) -> Bool {
  dropped.size == marks.size
    and doubt_without(setup, marks, dropped) is some(doubt)
    and every other: Dropped {
      if other.size == marks.size and doubt_without(setup, marks, other) is some(rival) {
        size_of(dropped) < size_of(other)
          or (size_of(dropped) == size_of(other) and doubt <= rival + doubt_margin(setup))
      }
    }
}

// Trying this many takes about a fifth of a second. It counts a set by the size of its fit.
const max_work = 16_000_000

// Returns the size up to which every set of marks is tried.
pub fn largest_tried(setup: Setup, mark_count: Size) -> Size {
  width = setup.outings.size + 2
  subsets.largest_size(mark_count, max_work / max(mark_count * width * width, 1))
}

// Returns the best explanations, or none if they have more than `max_size` marks.
pub fn best_by_trying(setup: Setup, marks: [Mark], max_size: Size) -> List<Dropped>? {
  claim if result is some(best) {
    not best.is_empty()
      and every dropped: Dropped { best.has(dropped) == is_best(setup, marks, dropped) }
  }

  claim if result is none {
    every dropped: Dropped {
      if is_best(setup, marks, dropped) { size_of(dropped) > max_size }
    }
  }

  for size in 0..max_size + 1 {
    invariant every dropped: Dropped {
      if dropped.size == marks.size and size_of(dropped) < size {
        doubt_without(setup, marks, dropped) is none
      }
    }

    found = explanations_of_size(setup, marks, size)
    (leader, least) = found.min_by(((_, doubt)) => doubt) else continue
    close = found.filter(((_, doubt)) => doubt <= least + doubt_margin(setup))
    best = close.map(((dropped, _)) => dropped)
    prove doubt_without(setup, marks, leader) == least
      and size_of(leader) == size
      and leader.size == marks.size

    prove every each in close { is_best(setup, marks, each.0) }
    prove every dropped: Dropped {
      if is_best(setup, marks, dropped) and doubt_without(setup, marks, dropped) is some(doubt) {
        close.has((dropped, doubt))
      }
    }

    return best
  }

  none
}

fn explanations_of_size(setup: Setup, marks: [Mark], size: Size) -> List<(Dropped, Int)> {
  claim every (dropped, doubt) in result {
    dropped.size == marks.size
      and size_of(dropped) == size
      and doubt_without(setup, marks, dropped) == doubt
  }

  claim every dropped: Dropped {
    if dropped.size == marks.size
        and size_of(dropped) == size
        and doubt_without(setup, marks, dropped) is some(doubt) {
      result.has((dropped, doubt))
    }
  }

  var found = List<(Dropped, Int)>()
  for dropped in subsets.choices(marks.size, size) {
    if doubt_without(setup, marks, dropped) is some(doubt) { found.push((dropped, doubt)) }
  }

  found
}

// Says how badly the other marks fit, or returns none if they disagree.
pub fn doubt_without(setup: Setup, marks: [Mark], dropped: [Bool]) -> Int? {
  var total = 0
  for group in split(setup, without(marks, dropped)).groups {
    found = alternatives(group.setup, group.marks)
    total += try found.map(clocks => doubt_of(setup, group.marks, clocks)).min()
  }

  total
}

// A mark adds the square of its miss, and an unusual drift as much as two marks that miss by the
// whole tolerance.
fn doubt_of(setup: Setup, marks: [Mark], clocks: [FittedClock]) -> Int {
  misses = marks.map(mark => fit.miss_ms(clocks, mark))
  misses.sum(miss => miss * miss) + 2 * doubt_margin(setup) * clocks.count(has_unusual_drift)
}

// Explanations whose doubts are this close are equally good.
pub fn doubt_margin(setup: Setup) -> Int { setup.tolerance_ms * setup.tolerance_ms }

pub fn without(marks: [Mark], dropped: [Bool]) -> List<Mark> {
  require dropped.size == marks.size
  claim every i, mark in marks { dropped[i] or result.has(mark) }
  claim every mark in result {
    any i, given in marks { given == mark and not dropped[i] }
  }

  claim if not dropped.has(true) { result == marks }

  var rest = List<Mark>()
  for i, mark in marks {
    if not dropped[i] { rest.push(mark) }
  }

  rest
}
