// Searches for the best explanations of a contradiction, where there are too many sets to try.
//
// It finds one explanation, and then asks of each of its marks: what if that one is right after
// all? So it can overlook another explanation that's as good.
import ./estimate { agree }
import ./explanations { Dropped, doubt_margin }
import ./fit { Fit, Freedom, Setup }
import ./marks { Mark }

// `dropped` has positions in the list of marks.
data Explanation { dropped: Set<Int>, doubt: Int }

pub fn best_by_search(setup: Setup, marks: [Mark]) -> List<Dropped> {
  var best = explain(setup, marks, Set(), Set(), marks.size)
    else panic("with every mark dropped, none is left to disagree")

  loop {
    found = explanations_near(setup, marks, best)
    leader = found.min_by(each => (each.dropped.size, each.doubt)) else panic("it has `best`")
    most_doubt = leader.doubt + doubt_margin(setup)
    if leader.dropped.size == best.dropped.size and best.doubt <= most_doubt {
      return found.filter(each => each.doubt <= most_doubt).map(each => flags(marks, each.dropped))
    }

    best = leader
  }
}

// Returns `start`, and the explanations that are no larger and come from sparing a suspect. A mark
// that takes the blame in its place gets its turn too, while those before it stay spared.
fn explanations_near(setup: Setup, marks: [Mark], start: Explanation) -> List<Explanation> {
  var found = [start].list(), suspects = copy start.dropped, turns = Deque<(Size, Set<Int>)>()
  for suspect in start.dropped { turns.push_back((0, Set.of([suspect]))) }

  size = start.dropped.size
  while turns.pop_front() is some((from, spared)) {
    still_dropped = found[from].dropped.difference(spared)
    other = explain(setup, marks, still_dropped, spared, 2 * size) else continue
    if other.dropped.size > size { continue }
    for suspect in other.dropped.difference(suspects) {
      turns.push_back((found.size, spared.union(Set.of([suspect]))))
    }

    suspects.add_all(other.dropped)
    found.push(other)
  }

  found
}

// Ranks the marks in two ways, and keeps the better result. With drift, a mistake of hours can hide
// behind absurd drifts, and without it, a clock that really drifts makes good marks look wrong.
fn explain(
  setup: Setup,
  marks: [Mark],
  already_dropped: Set<Int>,
  spared: Set<Int>,
  max_dropped: Int,
) -> Explanation? {
  found = [Freedom.bounded, Freedom.held].filter_map(ranking => {
    too_many =
      try drop_until_agreed(setup, marks, copy already_dropped, spared, max_dropped, ranking)
    dropped = take_back_harmless(setup, marks, too_many)
    doubt = explanations.doubt_without(setup, marks, flags(marks, dropped))
      else panic("the other marks agree")

    Explanation { dropped, doubt }
  })

  found.min_by(each => (each.dropped.size, each.doubt))
}

// Drops the mark with the most strain, over and over. Returns none if that takes too many.
fn drop_until_agreed(
  setup: Setup,
  marks: [Mark],
  take dropped: Set<Int>,
  spared: Set<Int>,
  max_dropped: Int,
  ranking: Freedom,
) -> Set<Int>? {
  while not agree(setup, without(marks, dropped)) {
    if dropped.size >= max_dropped { return none }
    current = fit_all(setup, without(marks, dropped), ranking)
    candidates = positions(marks).filter(i => not dropped.has(i) and not spared.has(i))

    // Strains that differ only by rounding are a tie, which each ranking breaks its own way.
    direction = if ranking is :held { 1 } else { -1 }
    dropped.add(try candidates.max_by(i => (F32(current.strain(marks[i])), direction * i)))
  }

  dropped
}

fn take_back_harmless(setup: Setup, marks: [Mark], take dropped: Set<Int>) -> Set<Int> {
  for suspect in dropped.keys() {
    fewer = dropped.difference(Set.of([suspect]))
    if agree(setup, without(marks, fewer)) { dropped = fewer }
  }

  dropped
}

fn fit_all(setup: Setup, marks: [Mark], freedom: Freedom) -> Fit {
  Fit.new(setup, marks, setup.outings.map(_ => freedom))
}

fn without(marks: [Mark], dropped: Set<Int>) -> List<Mark> {
  explanations.without(marks, flags(marks, dropped))
}

fn flags(marks: [Mark], dropped: Set<Int>) -> Dropped {
  List.filled_by(marks.size, i => dropped.has(i))
}

fn positions(marks: [Mark]) -> List<Int> { List.filled_by(marks.size, i => i) }
