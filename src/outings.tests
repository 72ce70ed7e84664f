import ./marks { Reading }

const hour = 3_600_000

fn at_hours(hours: [Int]) -> List<Outing> { outings_of(hours.map(each => Millis(each * hour))) }

expect outings_of([]).is_empty()

expect at_hours([17, 0, 8, 8])
  == [Outing { first: 0, last: 8 * hour }, Outing { first: 17 * hour, last: 17 * hour }]

test "only the outings from a camera's first mark to its last count" {
  (marked, span) =
    each((List<Int>(), 0s), ([101].list(), 3h), ([103, 100].list(), 3h), ([200, 1].list(), 200h))

  all = marked.map(at => Mark {
    line: 1,
    first: Reading { clock: 1, shown: 0 },
    second: Reading { clock: 0, shown: Millis(at * hour) },
  })

  expect marked_span(at_hours([0, 1, 100, 101, 103, 200]), all, camera: 0) == span
}
