// Splits a race into groups of the cameras that pairs join. Each group is solved as a race of its
// own, so nothing that its marks call for can reach another's clocks.
import ./fit { Setup }
import ./marks { Mark, Reading }

// Its cameras are numbered from 0, in the order that they have in the whole race.
pub data Group { setup: Setup, marks: List<Mark> }

// A camera's group, and its number there.
pub data Seat { group: Size, clock: Size }

// `seats` has one for each camera of the whole race.
pub data Split { groups: List<Group>, seats: List<Seat> }

pub fn split(setup: Setup, marks: [Mark]) -> Split {
  claim result.seats.size == setup.true_clock()
  claim every group in result.groups {
    group.setup.tolerance_ms == setup.tolerance_ms and group.setup.max_drift == setup.max_drift
  }

  claim every mark in marks { is_kept(setup, mark, result.groups, result.seats) }

  (group_of, group_count) = number_groups(setup, marks)
  empty = Group { setup: Setup { ..setup, outings: [] }, marks: [] }
  var groups = List.filled(group_count, empty), seats = List<Seat>()
  for camera, group in group_of {
    invariant seats.size == camera and every i, seat in seats { seat.group == group_of[i] }

    seats.push(Seat { group, clock: groups[group].setup.outings.size })
    groups[group].setup.outings.push(setup.outings[camera])
  }

  for at, mark in marks {
    invariant every done in marks[..at] { is_kept(setup, done, groups, seats) }

    edit group = groups[seats[mark.first.clock].group]
    group.marks.push(renumbered(mark, seats, group.setup.true_clock()))
  }

  Split { groups, seats }
}

// The mark's cameras are in one group, which has the mark.
spec fn is_kept(setup: Setup, mark: Mark, groups: [Group], seats: [Seat]) -> Bool {
  seats.get(mark.first.clock) is some(seat)
    and (mark.second.clock == setup.true_clock()
      or seats.get(mark.second.clock)?.group == seat.group)
    and groups.get(seat.group) is some(group)
    and group.marks.has(renumbered(mark, seats, group.setup.true_clock()))
}

fn renumbered(mark: Mark, seats: [Seat], true_clock: Size) -> Mark {
  Mark {
    line: mark.line,
    first: Reading { ..mark.first, clock: seats[mark.first.clock].clock },
    second: Reading { ..mark.second, clock: seats.get(mark.second.clock)?.clock else true_clock },
  }
}

// Returns each camera's group, and how many there are.
fn number_groups(setup: Setup, marks: [Mark]) -> (List<Size>, Size) {
  claim result.0.size == setup.outings.size
  claim every mark in marks { is_in_one_group(setup, mark, result.0) }

  var group_of = setup.cameras(), count = setup.outings.size
  for mark in marks {
    invariant group_of.size == setup.outings.size

    one = group_of[mark.first.clock]
    other = if mark.second.clock == setup.true_clock() { one } else { group_of[mark.second.clock] }
    if one == other { continue }

    // The later group joins the earlier, and those after it close the gap.
    (early, late) = (min(one, other), max(one, other))
    group_of = group_of.map(group => {
      if group == late { early } else if group > late { Size(group - 1) } else { group }
    })

    count -= 1
  }

  (group_of, count)
}

spec fn is_in_one_group(setup: Setup, mark: Mark, group_of: [Size]) -> Bool {
  group_of.get(mark.first.clock) is some(group)
    and (mark.second.clock == setup.true_clock() or group_of.get(mark.second.clock) == group)
}
