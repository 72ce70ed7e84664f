// Gives each picture its time in the timeline. A typed time wins over the picture's clock, as long
// as every camera's pictures stay in order and every mark stays within the tolerance.
import ./album { Album }
import ./exact_clock { ExactClock, keeps_order, true_time_by }
import ./moments { Pin, Side, Tie, pins_of }

// A picture's camera, and the time that its clock gives it, which is none if it's set apart.
pub data Shot { camera: Size, by_clock: Int? }

pub fn shots_of(album: Album, clocks: [ExactClock?]) -> List<Shot> {
  claim result.size == album.pictures.size
  claim every i, picture in album.pictures {
    result[i].camera == picture.reading.clock and match clocks[picture.reading.clock] {
      some(exact) =>
        result[i].by_clock is some(time) and time == true_time_by(exact, picture.reading.shown)
      none => result[i].by_clock is none
    }
  }

  claim is_in_order(result, result.map(shot => shot.by_clock))

  shots = album.pictures.map(picture => Shot {
    camera: picture.reading.clock,
    by_clock: clocks[picture.reading.clock].map(each => each.true_time(picture.reading.shown)),
  })

  prove every j in 0..shots.size {
    every i in 0..j {
      may_follow(shots[i], shots[i].by_clock, shots[j], shots[j].by_clock)
    }
  } by {
    (earlier, later) = (album.pictures[i].reading, album.pictures[j].reading)
    if clocks[earlier.clock] is some(exact) { keeps_order(exact, earlier.shown, later.shown) }
  }

  shots
}

// Returns a time for each shot, or none if it's set apart. `ties` are the unflagged marks.
pub fn place(shots: [Shot], ties: [Tie], tolerance_ms: Int) -> List<Int?> {
  proved require is_in_order(shots, shots.map(shot => shot.by_clock))
  claim result.size == shots.size
  claim every i, shot in shots { (result[i] is none) == (shot.by_clock is none) }
  claim is_in_order(shots, result)

  // A mark that the clocks keep within the tolerance stays within it.
  claim every tie in ties {
    holds(result, tie, tolerance_ms)
      or not holds(shots.map(shot => shot.by_clock), tie, tolerance_ms)
  }

  // The pictures whose typed times are within the limits get them, and the others make way.
  claim last within_limits(_, typed, _, _) returned pins
    and (every pin: Pin { typed.has(pin) == moments.is_only_time(ties, pin) })
    and (every pin in pins {
      result[pin.picture] is none or result[pin.picture] == pin.time
    })
    and every picture, time in result { is_nearest(shots, pins, picture, time) }

  claim before overshooting(among, _, tie, limit) {
    among == shots and ties.has(tie) and limit == tolerance_ms
  }

  pins = within_limits(shots, pins_of(ties), ties, tolerance_ms)
  List.filled_by(shots.size, picture => time_of(shots, pins, :picture(picture)))
}

// No picture has an earlier time than one that its camera took before it.
pub spec fn is_in_order(shots: [Shot], times: [Int?]) -> Bool {
  times.size == shots.size and every j in 0..shots.size {
    every i in 0..j { may_follow(shots[i], times[i], shots[j], times[j]) }
  }
}

spec fn may_follow(one: Shot, its_time: Int?, next: Shot, next_time: Int?) -> Bool {
  if one.camera == next.camera and its_time is some(early) and next_time is some(late) {
    early <= late
  }
}

spec fn holds(times: [Int?], tie: Tie, tolerance_ms: Int) -> Bool {
  some(some(time)) = times.get(tie.picture) else return true
  match tie.other {
    :picture(other) => if times.get(other) is some(some(its)) { (time - its).abs() <= tolerance_ms }
    :true_time(typed) => (time - typed).abs() <= tolerance_ms
  }
}

// The time is the picture's clock's, unless its camera's order needs it to be a pin's.
spec fn is_nearest(shots: [Shot], pins: [Pin], picture: Size, time: Int?) -> Bool {
  time == shots.get(picture)?.by_clock
    or any pin in pins { time == pin.time and has_to_move(shots, picture, pin) }
}

spec fn has_to_move(shots: [Shot], picture: Size, pin: Pin) -> Bool {
  shots.get(picture) is some(Shot { camera, by_clock: some(time) })
    and shots.get(pin.picture)?.camera == camera
    and if time < pin.time { pin.picture <= picture } else { picture <= pin.picture }
}

spec fn keep_order(shots: [Shot], pins: [Pin]) -> Bool {
  every one in pins {
    every other in pins { not are_reversed(shots, one, other) }
  }
}

// Leaves out the pins that would reverse a camera's order, and then those that would put a mark
// past the tolerance. A picture that loses its pin can leave its pair's mark too far off in turn.
fn within_limits(shots: [Shot], typed: [Pin], ties: [Tie], tolerance_ms: Int) -> List<Pin> {
  claim keep_order(shots, result)
  claim every pin in result { typed.has(pin) }
  claim every tie in ties { overshooting(shots, result, tie, tolerance_ms).is_empty() }

  // A pin is only given up for one of those two reasons.
  claim every pin in typed {
    result.has(pin)
      or typed.any(other => are_reversed(shots, pin, other))
      or any overshooting(_, _, _, _) returned concerned { concerned.has(pin) }
  }

  var pins = typed.filter(pin => not typed.any(other => are_reversed(shots, pin, other)))
  loop {
    invariant keep_order(shots, pins)

    concerned = ties.flat_map(tie => overshooting(shots, pins, tie, tolerance_ms))
    if concerned.is_empty() { return pins }
    pins.retain(pin => not concerned.has(pin))
  }
}

fn are_reversed(shots: [Shot], one: Pin, other: Pin) -> Bool {
  claim result
    == (shots[one.picture].camera == shots[other.picture].camera
      and one.time != other.time
      and (one.picture == other.picture
        or (one.picture < other.picture) != (one.time < other.time)))

  (comes_by(shots, one.picture, other.picture) and one.time > other.time)
    or (comes_by(shots, other.picture, one.picture) and other.time > one.time)
}

// Whether a picture is this one, or one that its camera took before it.
fn comes_by(shots: [Shot], picture: Size, last: Size) -> Bool {
  picture <= last and shots[picture].camera == shots[last].camera
}

// If the mark is past the tolerance, returns the pins that move its sides further apart.
fn overshooting(shots: [Shot], pins: [Pin], tie: Tie, tolerance_ms: Int) -> List<Pin> {
  proved require keep_order(shots, pins)
  claim every pin in result {
    time_of(shots, pins, :picture(tie.picture)) is some(one)
      and time_of(shots, pins, tie.other) is some(other)
      and (one - other).abs() > tolerance_ms
      and ((one == pin.time and has_to_move(shots, tie.picture, pin))
        or (other == pin.time
          and tie.other is :picture(paired)
          and has_to_move(shots, paired, pin)))
  }

  sides = (Side.picture(tie.picture), tie.other)
  (some(first), some(second)) =
    (time_of(shots, pins, sides.0), time_of(shots, pins, sides.1)) else return []
  if (first - second).abs() <= tolerance_ms { return [] }

  (late, early) = if first > second { sides } else { (sides.1, sides.0) }
  pins.filter(pin => {
    (pin.time == max(first, second) and delays(shots, pin, late))
      or (pin.time == min(first, second) and advances(shots, pin, early))
  })
}

fn delays(shots: [Shot], pin: Pin, side: Side) -> Bool {
  side is :picture(picture)
    and comes_by(shots, pin.picture, picture)
    and shots[picture].by_clock is some(time)
    and time < pin.time
}

fn advances(shots: [Shot], pin: Pin, side: Side) -> Bool {
  side is :picture(picture)
    and comes_by(shots, picture, pin.picture)
    and shots[picture].by_clock is some(time)
    and pin.time < time
}

// A picture goes by its clock, but is no earlier than a pin before it, nor later than one after it.
// Its own pin is both.
fn time_of(shots: [Shot], pins: [Pin], side: Side) -> Int? {
  proved require keep_order(shots, pins)
  claim if side is :true_time(time) { result == time }
  claim if side is :picture(picture) {
    (result is none) == (shots[picture].by_clock is none)
      and is_nearest(shots, pins, picture, result)
      and every pin in pins {
        if result is some(time) {
          (pin.time <= time or not comes_by(shots, pin.picture, picture))
            and (time <= pin.time or not comes_by(shots, picture, pin.picture))
        }
      }
  }

  picture = match side {
    :picture(position) => position
    :true_time(time) => return time
  }

  var time = try shots[picture].by_clock
  for pin in pins {
    if comes_by(shots, pin.picture, picture) { time = max(time, pin.time) }
    if comes_by(shots, picture, pin.picture) { time = min(time, pin.time) }
  }

  time
}
