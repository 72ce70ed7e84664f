// Finds the pictures that the marks put at a typed time, directly or through a chain of pairs.
import ./units { Millis }

// One side of a mark. A picture is a position in the album.
pub type Side = picture(Size) | true_time(Millis)

// A mark by the pictures that it names, since two of a camera's pictures can have one reading.
pub data Tie { picture: Size, other: Side }

pub data Pin { picture: Size, time: Millis }

// Returns a pin for each picture that the ties put at just one typed time.
pub fn pins_of(ties: [Tie]) -> List<Pin> {
  claim every pin: Pin { result.has(pin) == is_only_time(ties, pin) }

  typed = typed_times(ties)
  typed.keys().filter(pin => typed.all(other => other.picture != pin.picture or other == pin))
}

// Returns each typed time with each picture that's put at it.
fn typed_times(ties: [Tie]) -> Set<Pin> {
  claim every pin: Pin {
    result.has(pin) == any tie in ties { puts_at(ties, tie, pin) }
  }

  var typed = Set<Pin>()
  for at, tie in ties {
    invariant every pin: Pin {
      typed.has(pin) == any each in ties[..at] { puts_at(ties, each, pin) }
    }

    :true_time(time) = tie.other else continue
    typed.extend(moment_of(ties, tie.picture).map(picture => Pin { picture, time }))
  }

  typed
}

pub spec fn is_only_time(ties: [Tie], pin: Pin) -> Bool {
  every other: Pin {
    if other.picture == pin.picture {
      (any tie in ties { puts_at(ties, tie, other) }) == (other.time == pin.time)
    }
  }
}

spec fn puts_at(ties: [Tie], tie: Tie, pin: Pin) -> Bool {
  tie.other == :true_time(pin.time) and are_chained(ties, tie.picture, pin.picture)
}

// A chain of pairs joins two pictures if they can't be parted without splitting a pair.
spec fn are_chained(ties: [Tie], one: Size, other: Size) -> Bool {
  every part: Set<Size> {
    if part.has(one) and splits_no_pair(ties, part) { part.has(other) }
  }
}

spec fn splits_no_pair(ties: [Tie], part: Set<Size>) -> Bool {
  every tie in ties {
    if tie.other is :picture(other) { part.has(tie.picture) == part.has(other) }
  }
}

// Returns this picture, and those that chains of pairs lead to from it.
fn moment_of(ties: [Tie], picture: Size) -> Set<Size> {
  claim every other: Size { result.has(other) == are_chained(ties, picture, other) }

  var found = Set.of([picture])
  loop {
    invariant found.has(picture)
    invariant every other in found { are_chained(ties, picture, other) }

    next = ties.filter_map(tie => step_out(tie, found))
    if next.is_empty() { return found }
    found.extend(next)
  }
}

fn step_out(tie: Tie, found: Set<Size>) -> Size? {
  :picture(other) = tie.other else return none
  if found.has(tie.picture) == found.has(other) { return none }
  if found.has(other) { tie.picture } else { other }
}
