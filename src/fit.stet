// Finds the offsets and drifts that suit a set of marks best, taking every mark at its word.
import ./chains
import ./fitted_clock { FittedClock, Rate, WideMillis, true_rate, unchanged }
import ./least_squares { Equations }
import ./marks { Mark, Reading }
import ./outings { Outing }
import ./units { Millis, SecondsPerHour }

pub type ToleranceMs = Int where 100 <= it <= 3_600_000

// What's known apart from the marks.
pub data Setup {
  outings: List<List<Outing>>,  // for each camera, when it took pictures
  tolerance_ms: ToleranceMs,
  max_drift: SecondsPerHour,
}

// True time is the clock after the last camera.
pub fn Setup.true_clock(self) -> Size { @outings.size }

pub fn Setup.cameras(self) -> List<Size> { List.filled_by(@outings.size, camera => Size(camera)) }

// What a fit may do with a clock's drift. A `bounded` drift is pulled toward zero, by as much at
// the limit as a mark pulls at the tolerance, so marks that are close together can't run it up.
pub type Freedom = held | bounded | free

// A clock has two unknowns. Its shift is in seconds, and says how far its pivot's true time is from
// the true clock's pivot. Its slope is the seconds to add for each hour that it counts from there.
// Measuring from pivots keeps the numbers small, even if a clock is decades off.
// `columns` says where each camera's shift is among the unknowns.
pub type Fit {
  true_clock: Size,
  columns: List<Size>,
  pivots: List<Millis>,
  freedoms: List<Freedom>,
  equations: Equations,
  values: List<F64>,
}

// Fits clocks that have no chain to a true time too, so that marks that contradict each other there
// are still noticed.
pub fn Fit.new(setup: Setup, marks: [Mark], freedoms: [Freedom]) -> Fit {
  Fit.with_pulls(setup, marks, freedoms, freedoms.map(freedom => freedom.pull(setup)))
}

fn Fit.with_pulls(setup: Setup, marks: [Mark], freedoms: [Freedom], pulls: [Pull]) -> Fit {
  require freedoms.size == setup.outings.size

  readings = List.filled_by(setup.true_clock() + 1, clock => marked_readings(marks, clock))

  // The order of the unknowns decides how they're rounded, which can put a mark past the tolerance.
  // So it goes by the marks, and not by the cameras' numbers, which come from the folders' names.
  order = setup.cameras().sorted_by(camera => (readings[camera][..], first_mention(marks, camera)))
  var fit = Fit {
    true_clock: setup.true_clock(),
    columns: setup.cameras().map(camera => order.find(camera) else panic("it has every camera")),
    pivots: readings.map(sorted => middle_of(sorted)),
    freedoms,
    equations: Equations.new(2 * freedoms.size),
    values: [],
  }

  for camera in island_roots(setup, marks, order) {
    fit.pull(fit.columns[camera], Pull { strength: 1.0 })
  }

  for camera, pull in pulls { fit.pull(fit.slope_column(camera), pull) }
  for mark in marks { fit.equations.add(fit.coefficients(mark), fit.target(mark)) }
  fit.values = fit.equations.solve()
  fit
}

// Returns the fitted clocks, the true one included, if these keep every drift within the limit and
// every mark within the tolerance.
pub fn Fit.clocks(self, setup: Setup, marks: [Mark]) -> List<FittedClock>? {
  claim if result is some(found) { suits(setup, found, marks) }

  var found = List<FittedClock>()
  for camera in 0..setup.true_clock() { found.push(try @clock_of(camera)) }
  found.push(unchanged)
  if suits(setup, found, marks) { found } else { none }
}

const max_fits = 10

// Easing has settled once a fit changes the squared misses by no more than this share of them.
const settled_change = 0.01

// The pull toward zero can itself break the limits, by making marks miss, or by sparing several
// clocks at the cost of one. So this tries a failed fit again with eased pulls, until it settles.
pub fn eased_clocks(setup: Setup, marks: [Mark], freedoms: [Freedom]) -> List<FittedClock>? {
  claim if result is some(found) { suits(setup, found, marks) }

  var fit = Fit.new(setup, marks, freedoms)

  // If the marks are right, the real drifts cost less than this.
  most_misses = 2.0 * F64(freedoms.size) * seconds(setup.tolerance_ms).powi(2)
  var last_misses = 0.0
  for _ in 0..max_fits {
    if fit.clocks(setup, marks) is some(found) { return found }
    misses = fit.equations.squared_misses
    if misses > most_misses or (misses - last_misses).abs() <= settled_change * misses { break }
    last_misses = misses
    pulls = List.filled_by(freedoms.size, camera => fit.eased_pull(setup, camera))
    fit = Fit.with_pulls(setup, marks, freedoms, pulls)
  }

  none
}

// How a fit draws a slope toward a value. At a strength of 1, a second an hour weighs like a second
// in a mark.
data Pull { toward: F64 = 0.0, strength: F64 }

// A free drift that no mark bears on still needs an equation, or the fit would have no answer. This
// pull is too faint to move a drift that the marks do show.
const faint_pull = 1e-4

fn Freedom.pull(self, setup: Setup) -> Pull {
  match self {
    :held => Pull { strength: 1.0 }  // No mark has this slope in its equation, so any pull will do.
    :bounded => Pull { strength: seconds(setup.tolerance_ms) / F64(setup.max_drift) }
    :free => Pull { strength: faint_pull }
  }
}

// How much of the drift limit a steep slope is drawn to. A pull only comes close, so this leaves
// some room, but it's above the 95% up to which right marks mustn't be flagged.
const eased_share_of_limit = 0.96

// How much of its usual pull holds any other slope. It's weak enough to let the marks move the
// slope as far as they need within a few fits.
const loose_share_of_pull = 0.02

// Draws a slope that's too steep to just inside the limit, and holds any other loosely where it is.
fn Fit.eased_pull(self, setup: Setup, camera: Size) -> Pull {
  usual = @freedoms[camera].pull(setup)
  if @freedoms[camera] is not :bounded { return usual }

  (slope, gain) = (@slope(camera), eased_share_of_limit * F64(setup.max_drift))
  toward = slope.clamp(-gain / (1.0 + gain / 3600.0), gain / (1.0 - gain / 3600.0))
  share = if toward == slope { loose_share_of_pull } else { 1.0 }
  Pull { toward, strength: usual.strength * share }
}

fn Fit.slope(self, camera: Size) -> F64 { @values[@slope_column(camera)] }

fn Fit.slope_column(self, camera: Size) -> Size { @columns.size + @columns[camera] }

// Returns how much the sum of the squared misses would fall without this one of the fit's marks.
// The miss alone would mislead, since a wrong mark drags the fit toward itself.
pub fn Fit.strain(self, mark: Mark) -> F64 {
  coefficients = @coefficients(mark)
  var miss = @target(mark)
  for i, value in @values { miss -= coefficients[i] * value }

  // A mark that nothing else bears on has a leverage of 1, and misses only by rounding.
  miss * miss / max(1.0 - @equations.variance_of(coefficients), 1e-12)
}

// Returns how many seconds an hour the camera's drift could be off, if each mark is a second off.
pub fn Fit.drift_error(self, camera: Size) -> F64 {
  @equations.variance_of(@only(@slope_column(camera), 1.0)).sqrt()
}

// True time is left as it is, no clock drifts too much, and every mark holds.
pub fn suits(setup: Setup, clocks: [FittedClock], marks: [Mark]) -> Bool {
  clocks.size == setup.true_clock() + 1
    and clocks[setup.true_clock()] == unchanged
    and clocks.all(clock => clock.drifts_at_most(setup.max_drift))
    and marks.all(mark => holds(setup, clocks, mark))
}

fn holds(setup: Setup, clocks: [FittedClock], mark: Mark) -> Bool {
  miss_ms(clocks, mark).abs() <= setup.tolerance_ms
}

// Returns how much later the mark's first picture is than its other side, once both are corrected.
pub fn miss_ms(clocks: [FittedClock], mark: Mark) -> Int {
  clocks[mark.first.clock].true_time(mark.first.shown)
    - clocks[mark.second.clock].true_time(mark.second.shown)
}

fn Fit.clock_of(self, camera: Size) -> FittedClock? {
  rate = try Rate.of(try (F64(true_rate) * (1.0 + @slope(camera) / 3600.0)).round().to_int())
  shift_ms = try (@values[@columns[camera]] * 1000.0).round().to_int()
  true_pivot = try WideMillis.of(try shift_ms.checked_add(@pivots[@true_clock]))
  FittedClock { pivot: @pivots[camera], true_pivot, rate }
}

// With `target`, this is the equation that says that the mark's two sides have the same true time.
fn Fit.coefficients(self, mark: Mark) -> List<F64> {
  var row = List.filled(2 * @freedoms.size, 0.0)
  for (reading, sign) in [(mark.first, 1.0), (mark.second, -1.0)] {
    if reading.clock == @true_clock { continue }
    row[@columns[reading.clock]] += sign
    if @freedoms[reading.clock] is not :held {
      row[@slope_column(reading.clock)] += sign * @since_pivot(reading) / 3600.0
    }
  }

  row
}

fn Fit.target(self, mark: Mark) -> F64 { @since_pivot(mark.second) - @since_pivot(mark.first) }

fn Fit.since_pivot(self, reading: Reading) -> F64 {
  seconds(reading.shown - @pivots[reading.clock])
}

fn Fit.pull(edit self, unknown: Size, pull: Pull) {
  @equations.add(@only(unknown, pull.strength), pull.strength * pull.toward)
}

fn Fit.only(self, unknown: Size, coefficient: F64) -> List<F64> {
  List.filled_by(2 * @freedoms.size, i => if i == unknown { coefficient } else { 0.0 })
}

fn seconds(ms: Int) -> F64 { F64(ms) / 1000.0 }

fn marked_readings(marks: [Mark], clock: Size) -> List<Millis> {
  marks.filter_map(mark => mark.shown_by(clock)).sorted()
}

// Any pivot will do for a clock that has no marks.
fn middle_of(readings: [Millis]) -> Millis { readings.get(readings.size / 2) else 0 }

// Returns how many sides of marks come before the first that has this clock.
fn first_mention(marks: [Mark], clock: Size) -> Int {
  at = marks.find_where(mark => mark.touches(clock)) else return 2 * marks.size
  2 * at + if marks[at].first.clock == clock { 0 } else { 1 }
}

// Returns one camera from each island, which is cameras that are chained to each other but to no
// true time. An island could slide along as a whole, so the fit has to fix one of its shifts.
fn island_roots(setup: Setup, marks: [Mark], order: [Size]) -> List<Size> {
  clock_count = setup.true_clock() + 1
  var is_reached = List.filled(clock_count, false), roots = List<Size>()
  for root in [setup.true_clock()].list() + order {
    if is_reached[root] { continue }
    if root != setup.true_clock() { roots.push(root) }
    for clock, link in chains.trace(clock_count, marks, root) {
      if link is not none { is_reached[clock] = true }
    }
  }

  roots
}
