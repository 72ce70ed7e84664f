// Decides which drifts the marks really show. Two marks a minute apart that differ by a second
// would give a drift of a minute an hour, and wreck the rest of the day.
import ./chains
import ./fit { Fit, Freedom, Setup }
import ./fitted_clock { FittedClock }
import ./groups { split }
import ./marks { Mark }
import ./outings { marked_span }

// A `rough` drift is needed to make the marks agree, or is only known compared with other cameras.
pub type Drift = unmeasured | rough | measured

// Each list goes by the cameras, and `clocks` has the true clock too.
pub data Estimate { clocks: List<FittedClock>, drifts: List<Drift>, freedoms: List<Freedom> }

// A second's error in the marks may grow to this many, over the outings that they're from.
// Two true times meet that if they cover about a quarter of that time.
const max_error_growth = 6.0

// A working clock gains or loses a few seconds a day. This is in seconds an hour.
const max_usual_gain = 5.0

// Takes one group's cameras and marks. Returns none if the marks contradict each other.
pub fn estimate(setup: Setup, marks: [Mark]) -> Estimate? {
  claim (result is not none) == group_agrees(setup, marks)
  claim if result is some(found) { fit.suits(setup, found.clocks, marks) }

  var draft = try Draft.first(setup, marks)
  is_measured = pinned_down(setup, marks, draft.freedoms)

  // Holding one clock can pin down those beyond it, so this starts with the nearest.
  for camera in nearest_first(setup, marks) {
    if pinned_down(setup, marks, draft.freedoms)[camera] { continue }
    if draft.holding(setup, marks, [camera]) is some(next) { draft = next }
  }

  Draft { freedoms, clocks, .. } = draft.finished(setup, marks)
  drifts = List.filled_by(freedoms.size, camera => {
    if freedoms[camera] is :held {
      Drift.unmeasured
    } else if is_measured[camera] {
      Drift.measured
    } else {
      Drift.rough
    }
  })

  Estimate { clocks, drifts, freedoms }
}

// Returns the sets of clocks that one group's marks are judged by, of which there are none if
// they disagree. Where the marks can't say which clock drifts, `estimate` picks one to hold. No
// blame may rest on that choice, so this gives each clock a turn.
pub fn alternatives(setup: Setup, marks: [Mark]) -> List<List<FittedClock>> {
  claim result.is_empty() != group_agrees(setup, marks)

  first = Draft.first(setup, marks) else return []
  unseen = first.unsettled(setup, marks).filter(camera => {
    not could_show_drift(setup, marks, camera) and first.holding(setup, marks, [camera]) is not none
  })

  base = first.holding(setup, marks, unseen) else first
  var drafts = base.unsettled(setup, marks).filter_map(each => base.holding(setup, marks, [each]))
  if drafts.is_empty() { drafts.push(base) }
  drafts.map(draft => draft.finished(setup, marks).clocks)
}

// Whether the best fit keeps every mark within the tolerance, and every drift within the limit.
pub fn agree(setup: Setup, marks: [Mark]) -> Bool {
  split(setup, marks).groups.all(group => group_agrees(group.setup, group.marks))
}

pub fn group_agrees(setup: Setup, marks: [Mark]) -> Bool {
  fit.eased_clocks(setup, marks, setup.outings.map(_ => Freedom.bounded)) is not none
}

// An unusual drift is allowed, but is more often a wrong mark than a bad clock.
pub fn has_unusual_drift(clock: FittedClock) -> Bool {
  clock.gain_per_hour().abs() > max_usual_gain
}

// Clocks that suit the marks, while it's still being decided which drifts to hold at zero.
data Draft { freedoms: List<Freedom>, clocks: List<FittedClock>, is_eased: Bool }

fn Draft.first(setup: Setup, marks: [Mark]) -> Draft? {
  freedoms = setup.outings.map(_ => Freedom.bounded)
  clocks = try fit.eased_clocks(setup, marks, freedoms)

  // Easing drives drifts toward the limit, so it's only used on marks that can't agree without it.
  is_eased = Fit.new(setup, marks, freedoms).clocks(setup, marks) is none
  Draft { freedoms, clocks, is_eased }
}

// Returns the cameras whose drifts are neither held nor pinned down.
fn Draft.unsettled(self, setup: Setup, marks: [Mark]) -> List<Size> {
  is_pinned = pinned_down(setup, marks, @freedoms)
  setup.cameras().filter(camera => @freedoms[camera] is :bounded and not is_pinned[camera])
}

// Returns none if the marks can't do without these cameras' drifts.
fn Draft.holding(self, setup: Setup, marks: [Mark], cameras: [Size]) -> Draft? {
  var freedoms = copy @freedoms
  for camera in cameras { freedoms[camera] = :held }
  Draft { clocks: try @refit(setup, marks, freedoms), freedoms, is_eased: @is_eased }
}

// A drift that's pinned down needs no pull toward zero, which would leave it a little short.
fn Draft.finished(self, setup: Setup, marks: [Mark]) -> Draft {
  var freedoms = copy @freedoms
  for camera, is_pinned in pinned_down(setup, marks, @freedoms) {
    if is_pinned and freedoms[camera] is :bounded { freedoms[camera] = :free }
  }

  clocks = @refit(setup, marks, freedoms) else @clocks
  Draft { clocks, freedoms, is_eased: @is_eased }
}

fn Draft.refit(self, setup: Setup, marks: [Mark], freedoms: [Freedom]) -> List<FittedClock>? {
  claim if result is some(found) { fit.suits(setup, found, marks) }

  if @is_eased { return fit.eased_clocks(setup, marks, freedoms) }
  Fit.new(setup, marks, freedoms).clocks(setup, marks)
}

// Whether the marks would settle this camera's drift if no other clock had any.
fn could_show_drift(setup: Setup, marks: [Mark], camera: Size) -> Bool {
  alone = setup.cameras().map(other => if other == camera { Freedom.free } else { Freedom.held })
  pinned_down(setup, marks, alone)[camera]
}

// Returns whether the marks alone settle each camera's drift, given the clocks that are held.
pub fn pinned_down(setup: Setup, marks: [Mark], freedoms: [Freedom]) -> List<Bool> {
  loose = freedoms.map(freedom => if freedom is :held { freedom } else { Freedom.free })
  probe = Fit.new(setup, marks, loose)
  List.filled_by(freedoms.size, camera => {
    hours = max(marked_span(setup.outings[camera], marks, camera), 1h).float_seconds() / 3600.0
    probe.drift_error(camera) * hours <= max_error_growth
  })
}

pub fn nearest_first(setup: Setup, marks: [Mark]) -> List<Size> {
  links = chains.trace(setup.true_clock() + 1, marks, setup.true_clock())
  setup.cameras().sorted_by(camera => links[camera]?.steps else links.size)
}
