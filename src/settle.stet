// Solves exactly the clocks that the marks settle exactly, and leaves the rest as they were fitted.
//
// The fit only comes close. It rounds, and one camera's imprecise marks tug a little at the clock
// that it's tied to. Rounding its times wouldn't do, since a time can truly fall short of a second
// by less than that. So this finds the marks that nothing disputes, and makes those hold exactly.
import big { Integer }
import ./chains
import ./estimate { Estimate, nearest_first, pinned_down }
import ./exact_clock { ExactClock, true_time_by }
import ./exact_equations { Equation, System, Values }
import ./fit { Setup }
import ./fitted_clock { FittedClock, true_rate }
import ./marks { Mark, Reading }
import ./units { Millis }

// Returns the exact clocks of one group, the true one included.
pub fn settle(setup: Setup, marks: [Mark], fitted: Estimate) -> List<ExactClock> {
  proved require fit.suits(setup, fitted.clocks, marks)
  claim result.size == setup.true_clock() + 1
  claim every shown: Millis { true_time_by(result[setup.true_clock()], shown) == shown }
  claim every exact in result { exact.drifts_at_most(setup.max_drift) }
  claim marks.all(mark => holds(setup, result, mark))

  order = nearest_first(setup, marks)
  var solver = Solver { setup, marks, fitted, order, kept: Set.of([setup.true_clock()]) }
  loop {
    // Each round that fails keeps one more clock, and the fit itself is within the limits.
    decreases unkept_count(solver.kept, setup.true_clock() + 1)
    invariant solver.kept.has(setup.true_clock())

    balanced = solver.solve(order.flat_map(camera => solver.balances(camera)))
    undisputed = marks.map(mark => solver.miss(mark)).filter(miss => balanced.implies(miss))

    // Moving a clock can push another's mark past the tolerance. Then the others move along with
    // it, and if that's no help, the limits come first.
    return solver.checked(solver.solve(undisputed).values()) catch problem {
      solver.checked(balanced.values()) catch _ {
        solver.keep(problem.clocks)
        continue
      }
    }
  }
}

// These clocks drift too much, or have a mark that misses by more than the tolerance.
data PastLimits { clocks: List<Size> }

fn Solver.checked(self, values: Values) -> List<ExactClock> {
  proved require fit.suits(@setup, @fitted.clocks, @marks) and values.denominator.value() > 0
  claim if succeeds {
    result.size == @fitted.clocks.size
      and @marks.all(mark => holds(@setup, result, mark))
      and every clock, exact in result {
        exact.drifts_at_most(@setup.max_drift)
          and (not @kept.has(clock) or is_like(exact, @fitted.clocks[clock]))
      }
  }

  claim if fails problem {
    any clock in problem.clocks { clock <= @setup.true_clock() and not @kept.has(clock) }
  }

  var found = @fitted.clocks.map(each => ExactClock.of(each))
  for camera in @order {
    invariant every clock, exact in found {
      exact.drifts_at_most(@setup.max_drift)
        and (not @kept.has(clock) or is_like(exact, @fitted.clocks[clock]))
    }

    if @kept.has(camera) { continue }
    edit exact = found[camera]
    (offset, rate) = (values.numerators[offset_of(camera)], values.numerators[rate_of(camera)])
    exact = ExactClock.new(offset, rate, values.denominator, @setup.max_drift)
      else fail PastLimits { clocks: [camera] }
  }

  if @marks.first_where(mark => not holds(@setup, found, mark)) is some(mark) {
    prove not (@kept.has(mark.first.clock) and @kept.has(mark.second.clock))
    fail PastLimits { clocks: [mark.first.clock, mark.second.clock] }
  }

  found
}

spec fn is_like(exact: ExactClock, fitted: FittedClock) -> Bool {
  every shown: Millis {
    true_time_by(exact, shown) == fitted_clock.true_time_by(fitted, shown)
  }
}

fn holds(setup: Setup, clocks: [ExactClock], mark: Mark) -> Bool {
  first = clocks[mark.first.clock].true_time(mark.first.shown)
  (first - clocks[mark.second.clock].true_time(mark.second.shown)).abs() <= setup.tolerance_ms
}

// `order` has the cameras, nearest to true time first. The `kept` clocks stay as they were fitted.
type Solver {
  setup: read Setup,
  marks: [Mark],
  fitted: read Estimate,
  order: [Size],
  kept: Set<Size>,
}

fn Solver.keep(edit self, clocks: [Size]) {
  proved require any clock in clocks { clock <= @setup.true_clock() and not @kept.has(clock) }
  claim @kept.has_all(old @kept)
  claim unkept_count(@kept, @setup.true_clock() + 1)
    < unkept_count(old @kept, @setup.true_clock() + 1)

  @kept.extend(clocks)
  proof fewer_are_unkept(old @kept, @kept, @setup.true_clock() + 1)
}

spec fn unkept_count(kept: Set<Size>, clock_count: Size) -> Int {
  claim result >= 0

  if clock_count == 0 { return 0 }
  unkept_count(kept, clock_count - 1) + if kept.has(clock_count - 1) { 0 } else { 1 }
}

proof fn fewer_are_unkept(was: Set<Size>, now: Set<Size>, clock_count: Size) {
  require now.has_all(was)
  claim unkept_count(now, clock_count) <= unkept_count(was, clock_count)
  claim if any clock in 0..clock_count { now.has(clock) and not was.has(clock) } {
    unkept_count(now, clock_count) < unkept_count(was, clock_count)
  }

  if clock_count > 0 { fewer_are_unkept(was, now, clock_count - 1) }
}

// Takes from the fit whatever the equations leave open, and each drift that the marks don't show.
fn Solver.solve(self, equations: [Equation]) -> System {
  var system = System.new(@unknown_count())
  for clock in @kept { @add_fit(edit system, clock) }
  for camera in @order {
    if not @is_free(camera) { system.add(@fitted_rate(camera)) }
  }

  for equation in equations { system.add(equation) }
  for camera in @order { @add_fit(edit system, camera) }
  system
}

// Returns what least squares asks of a camera: its marks' misses cancel out, and if its drift is
// free, they cancel when weighted by time too. A mark that nothing disputes then misses by nothing.
// That needs a mark to weigh the same for both of its clocks, which it doesn't quite in the fit.
fn Solver.balances(self, camera: Size) -> List<Equation> {
  if @kept.has(camera) { return [] }

  var plain = @equation([], 0), weighted = @equation([], 0)
  for mark in @marks_that_bear_on(camera) {
    if not mark.touches(camera) { continue }
    sign = if mark.first.clock == camera { 1 } else { -1 }
    time = @fitted.clocks[mark.first.clock].true_time(mark.first.shown)
    for i, term in @miss(mark) {
      plain[i] = plain[i].add(term.mul_int(sign))
      weighted[i] = weighted[i].add(term.mul_int(sign * time))
    }
  }

  if @is_free(camera) { [plain, weighted] } else { [plain] }
}

// Leaves out the marks of cameras that reach true time only through this one, unless it needs them.
fn Solver.marks_that_bear_on(self, camera: Size) -> List<Mark> {
  others = @marks.filter(mark => not mark.touches(camera))
  links = chains.trace(@setup.true_clock() + 1, others, @setup.true_clock())
  nearer = @marks.filter(mark => {
    links[mark.first.clock] is not none or links[mark.second.clock] is not none
  })

  needs_all = @is_free(camera) and not pinned_down(@setup, nearer, @fitted.freedoms)[camera]
  if needs_all { copy @marks } else { nearer }
}

fn Solver.is_free(self, camera: Size) -> Bool { @fitted.freedoms[camera] is :free }

// A clock has two unknowns. A reading's true time is the offset plus the rate times the reading.
fn offset_of(clock: Size) -> Size { 2 * clock }

fn rate_of(clock: Size) -> Size { 2 * clock + 1 }

fn Solver.unknown_count(self) -> Size { 2 * (@setup.true_clock() + 1) }

fn terms(reading: Reading, sign: Int) -> List<(Size, Int)> {
  [(offset_of(reading.clock), sign), (rate_of(reading.clock), sign * reading.shown)]
}

// Says that the mark's two sides have the same true time.
fn Solver.miss(self, mark: Mark) -> Equation {
  @equation(terms(mark.first, 1) + terms(mark.second, -1), 0)
}

fn Solver.fitted_rate(self, clock: Size) -> Equation {
  @equation([(rate_of(clock), true_rate)], @fitted.clocks[clock].rate)
}

fn Solver.add_fit(self, edit system: System, clock: Size) {
  fitted = @fitted.clocks[clock]
  system.add(@fitted_rate(clock))
  system.add(@equation(terms(Reading { clock, shown: fitted.pivot }, 1), fitted.true_pivot))
}

fn Solver.equation(self, coefficients: [(Size, Int)], total: Int) -> Equation {
  var row = List.filled(@unknown_count(), Integer.from_int(0))
  for (unknown, coefficient) in coefficients { row[unknown] = Integer.from_int(coefficient) }
  row + [Integer.from_int(total)]
}
