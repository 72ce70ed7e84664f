// Searches for the best explanations of a contradiction, where there are too many sets to try.
//
// It finds one explanation, and then asks of each of its marks: what if that one is right after
// all? So it can overlook another explanation that's as good.
import ./estimate { agree }
import ./explanations { Dropped, doubt_margin, doubt_without, without }
import ./fit { Fit, Freedom, Setup }
import ./marks { Mark }

// The marks that have been dropped so far. They get their second chances in the `order` in which
// that was done, which can decide what the search finds.
data Guess { dropped: Dropped, order: List<Size> = [] }

fn Guess.size(self) -> Size { @order.size }

fn Guess.drop(edit self, mark: Size) {
  @dropped[mark] = true
  @order.push(mark)
}

fn Guess.sparing(take self, spared: [Size]) -> Guess {
  for mark in spared { @dropped[mark] = false }
  @order.retain(mark => not spared.has(mark))
  self
}

// A guess without which the other marks agree.
data Explanation { guess: Guess, doubt: Int }

// Less is better.
fn Explanation.cost(self) -> (Size, Int) { (@guess.size(), @doubt) }

pub fn best_by_search(setup: Setup, marks: [Mark]) -> List<Dropped> {
  var best = explain(setup, marks, Guess { dropped: marks.map(_ => false) }, [], marks.size)
    else panic("with every mark dropped, none is left to disagree")

  loop {
    found = explanations_near(setup, marks, best)
    leader = found.min_by(each => each.cost()) else panic("it has `best`")
    most_doubt = leader.doubt + doubt_margin(setup)
    if leader.guess.size() == best.guess.size() and best.doubt <= most_doubt {
      return found.filter(each => each.doubt <= most_doubt).map(each => each.guess.dropped)
    }

    best = leader
  }
}

// Returns `start`, and the explanations that are no larger and come from sparing a suspect. A mark
// that takes the blame in its place gets its turn too, while those before it stay spared.
fn explanations_near(setup: Setup, marks: [Mark], start: Explanation) -> List<Explanation> {
  var found = [start].list(), has_turn = copy start.guess.dropped
  var turns = Deque<(Size, List<Size>)>()
  for suspect in start.guess.order { turns.push_back((0, [suspect])) }

  size = start.guess.size()
  while turns.pop_front() is some((from, spared)) {
    other = explain(setup, marks, found[from].guess.sparing(spared), spared, 2 * size) else continue
    if other.guess.size() > size { continue }
    for suspect in other.guess.order {
      if not has_turn[suspect] { turns.push_back((found.size, spared + [suspect])) }
      has_turn[suspect] = true
    }

    found.push(other)
  }

  found
}

// Ranks the marks in two ways, and keeps the better result. With drift, a mistake of hours can hide
// behind absurd drifts, and without it, a clock that really drifts makes good marks look wrong.
fn explain(
  setup: Setup,
  marks: [Mark],
  start: Guess,
  spared: [Size],
  max_dropped: Int,
) -> Explanation? {
  found = [Freedom.bounded, Freedom.held].filter_map(ranking => {
    too_many = try drop_until_agreed(setup, marks, copy start, spared, max_dropped, ranking)
    guess = take_back_harmless(setup, marks, too_many)
    doubt = doubt_without(setup, marks, guess.dropped) else panic("the other marks agree")
    Explanation { guess, doubt }
  })

  found.min_by(each => each.cost())
}

// Drops the mark with the most strain, over and over. Returns none if that takes too many.
fn drop_until_agreed(
  setup: Setup,
  marks: [Mark],
  take guess: Guess,
  spared: [Size],
  max_dropped: Int,
  ranking: Freedom,
) -> Guess? {
  may_drop = List.filled_by(marks.size, i => Size(i)).filter(i => not spared.has(i))
  loop {
    rest = without(marks, guess.dropped)
    if agree(setup, rest) { return guess }
    if guess.size() >= max_dropped { return none }

    current = Fit.new(setup, rest, setup.outings.map(_ => ranking))
    candidates = may_drop.filter(i => not guess.dropped[i])

    // Strains that differ only by rounding are a tie, which each ranking breaks its own way.
    direction = if ranking is :held { 1 } else { -1 }
    guess.drop(try candidates.max_by(i => (F32(current.strain(marks[i])), direction * i)))
  }
}

fn take_back_harmless(setup: Setup, marks: [Mark], take guess: Guess) -> Guess {
  suspects = copy guess.order
  for suspect in suspects {
    fewer = guess.sparing([suspect])
    if agree(setup, without(marks, fewer.dropped)) { guess = fewer }
  }

  guess
}
