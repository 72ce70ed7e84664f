// Solves exactly the clocks that the marks settle exactly, and leaves the rest as they were fitted.
//
// The fit only comes close. It rounds, and one camera's imprecise marks tug a little at the clock
// that it's tied to. Rounding its times wouldn't do, since a time can truly fall short of a second
// by less than that. So this finds the marks that nothing disputes, and makes those hold exactly.
import big { Integer }
import ./chains
import ./conversion { Conversion, exact_true_time }
import ./correction { exact_rate, unchanged }
import ./estimate { Estimate, nearest_first, pinned_down }
import ./exact_equations { Equation, System, Values }
import ./fit { Setup }
import ./marks { Mark, Reading }

// Returns a conversion for each clock, the true one included.
pub fn settle(setup: Setup, marks: [Mark], fitted: Estimate) -> List<Conversion> {
  claim every shown: Int { exact_true_time(result[setup.true_clock()], shown) == shown }
  claim marks.all(mark => holds(setup, result, mark))

  order = nearest_first(setup, marks)
  var solver = Solver { setup, marks, fitted, order, kept: Set.of([setup.true_clock()]) }
  loop {
    balanced = solver.solve(order.flat_map(camera => solver.balances(camera)))
    undisputed = marks.map(mark => solver.miss(mark)).filter(miss => balanced.implies(miss))

    // Moving a clock can push another's mark past the tolerance. Then the others move along with
    // it, and if that's no help, the limits come first.
    return checked(setup, marks, order, solver.solve(undisputed).values()) catch problem {
      checked(setup, marks, order, balanced.values()) catch _ {
        solver.keep(problem.clocks)
        continue
      }
    }
  }
}

// These clocks drift too much, or have a mark that misses by more than the tolerance.
data PastLimits { clocks: List<Size> }

fn checked(setup: Setup, marks: [Mark], order: [Size], values: Values) -> List<Conversion> {
  if order.first_where(camera => drifts_too_much(setup, values, camera)) is some(camera) {
    fail PastLimits { clocks: [camera] }
  }

  var found = List.filled_by(setup.true_clock(), camera => conversion_in(values, camera))
  found.push(Conversion.of(unchanged))
  if marks.first_where(mark => not holds(setup, found, mark)) is some(mark) {
    fail PastLimits { clocks: [mark.first.clock, mark.second.clock] }
  }

  found
}

fn holds(setup: Setup, conversions: [Conversion], mark: Mark) -> Bool {
  first = conversions[mark.first.clock].true_time(mark.first.shown)
  (first - conversions[mark.second.clock].true_time(mark.second.shown)).abs() <= setup.tolerance_ms
}

// `order` has the cameras, nearest to true time first. The `kept` clocks stay as they were fitted.
type Solver {
  setup: read Setup,
  marks: [Mark],
  fitted: read Estimate,
  order: [Size],
  kept: Set<Size>,
}

fn Solver.keep(edit self, clocks: [Size]) {
  if clocks.all(clock => @kept.has(clock)) { panic("the fit is within the limits") }
  @kept.extend(clocks)
}

// Takes from the fit whatever the equations leave open, and each drift that the marks don't show.
fn Solver.solve(self, equations: [Equation]) -> System {
  var system = System.new(@unknown_count())
  for clock in @kept { @add_fit(edit system, clock) }
  for camera in @order {
    if not @is_free(camera) { system.add(@fitted_rate(camera)) }
  }

  for equation in equations { system.add(equation) }
  for camera in @order { @add_fit(edit system, camera) }
  system
}

// Returns what least squares asks of a camera: its marks' misses cancel out, and if its drift is
// free, they cancel when weighted by time too. A mark that nothing disputes then misses by nothing.
// That needs a mark to weigh the same for both of its clocks, which it doesn't quite in the fit.
fn Solver.balances(self, camera: Size) -> List<Equation> {
  if @kept.has(camera) { return [] }

  var plain = @equation([], 0), weighted = @equation([], 0)
  for mark in @marks_that_bear_on(camera) {
    if not mark.touches(camera) { continue }
    sign = if mark.first.clock == camera { 1 } else { -1 }
    time = @fitted.corrections[mark.first.clock].true_time(mark.first.shown)
    for i, term in @miss(mark) {
      plain[i] = plain[i].add(term.mul_int(sign))
      weighted[i] = weighted[i].add(term.mul_int(sign * time))
    }
  }

  if @is_free(camera) { [plain, weighted] } else { [plain] }
}

// Leaves out the marks of cameras that reach true time only through this one, unless it needs them.
fn Solver.marks_that_bear_on(self, camera: Size) -> List<Mark> {
  others = @marks.filter(mark => not mark.touches(camera))
  links = chains.trace(@setup.true_clock() + 1, others, @setup.true_clock())
  nearer = @marks.filter(mark => {
    links[mark.first.clock] is not none or links[mark.second.clock] is not none
  })

  needs_all = @is_free(camera) and not pinned_down(@setup, nearer, @fitted.freedoms)[camera]
  if needs_all { copy @marks } else { nearer }
}

fn Solver.is_free(self, camera: Size) -> Bool { @fitted.freedoms[camera] is :free }

// A clock has two unknowns. A reading's true time is the offset plus the rate times the reading.
fn offset_of(clock: Size) -> Size { 2 * clock }

fn rate_of(clock: Size) -> Size { 2 * clock + 1 }

fn Solver.unknown_count(self) -> Size { 2 * (@setup.true_clock() + 1) }

fn terms(reading: Reading, sign: Int) -> List<(Size, Int)> {
  [(offset_of(reading.clock), sign), (rate_of(reading.clock), sign * reading.shown)]
}

// Says that the mark's two sides have the same true time.
fn Solver.miss(self, mark: Mark) -> Equation {
  @equation(terms(mark.first, 1) + terms(mark.second, -1), 0)
}

fn Solver.fitted_rate(self, clock: Size) -> Equation {
  @equation([(rate_of(clock), exact_rate)], @fitted.corrections[clock].rate)
}

fn Solver.add_fit(self, edit system: System, clock: Size) {
  correction = @fitted.corrections[clock]
  system.add(@fitted_rate(clock))
  system.add(@equation(terms(Reading { clock, shown: correction.pivot }, 1), correction.true_pivot))
}

fn Solver.equation(self, coefficients: [(Size, Int)], total: Int) -> Equation {
  var row = List.filled(@unknown_count(), Integer.from_int(0))
  for (unknown, coefficient) in coefficients { row[unknown] = Integer.from_int(coefficient) }
  row + [Integer.from_int(total)]
}

// This is true of a clock that stands still or runs backward, too.
fn drifts_too_much(setup: Setup, values: Values, clock: Size) -> Bool {
  rate = values.numerators[rate_of(clock)]
  gain = values.denominator.sub(rate).mul_int(3_600)
  gain.abs().compare(rate.mul_int(setup.max_drift)) > 0
}

fn conversion_in(values: Values, clock: Size) -> Conversion {
  Conversion {
    offset: values.numerators[offset_of(clock)],
    rate: values.numerators[rate_of(clock)],
    denominator: values.denominator,
  }
}
