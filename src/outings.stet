// Tells the race's pictures from the others on a card, which may be from last week or last year.
import ./marks { Mark }
import ./units { Millis }

// A camera's first and last reading in a run of pictures that has no night in it.
pub data Outing { first: Millis, last: Millis }

const max_pause = 8h

pub fn outings_of(times: [Millis]) -> List<Outing> {
  var outings = List<Outing>()
  for time in times.sorted() {
    if edit outings.last() is some(latest) and time - latest.last <= max_pause.ms() {
      latest.last = time
    } else {
      outings.push(Outing { first: time, last: time })
    }
  }

  outings
}

// Returns the time from the start of a camera's first marked outing to the end of its last one.
pub fn marked_span(outings: [Outing], marks: [Mark], camera: Size) -> Duration {
  times = marks.filter_map(mark => mark.shown_by(camera))
  marked = outings.filter(outing => times.any(time => outing.first <= time <= outing.last))
  (some(earliest), some(latest)) = (marked.first(), marked.last()) else return 0s
  Duration.from_ms(latest.last - earliest.first)
}
