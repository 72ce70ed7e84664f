// Which clocks a chain of marks ties to a given one.
import ./marks { Mark }

// A clock is `steps` marks away from the root, and `via` is the next clock on the way there.
pub data Link { steps: Size, via: Size }

// Returns each clock's link in a shortest chain to `root`, or none for a clock that has no chain.
pub fn trace(clock_count: Size, marks: [Mark], root: Size) -> List<Link?> {
  require root < clock_count
  require marks.all(mark => mark.first.clock < clock_count and mark.second.clock < clock_count)
  claim result.size == clock_count and result[root] is not none
  claim leads_to_root(result, marks, root)
  claim misses_no_clock(result, marks)

  var links = List<Link?>.filled(clock_count, none)
  links[root] = Link { steps: 0, via: root }
  while next_link(links, marks) is some((clock, link)) { links[clock] = link }

  links
}

// Of the clocks that one mark would add to the chains, returns the one nearest to the root.
fn next_link(links: [Link?], marks: [Mark]) -> (Size, Link)? {
  marks.filter_map(mark => link_across(links, mark)).min_by(((_, link)) => link.steps)
}

fn link_across(links: [Link?], mark: Mark) -> (Size, Link)? {
  (one, other) = (mark.first.clock, mark.second.clock)
  match (links[one], links[other]) {
    (some(known), none) => (other, Link { steps: known.steps + 1, via: one })
    (none, some(known)) => (one, Link { steps: known.steps + 1, via: other })
    else => none
  }
}

// Each link follows a mark to a clock that's a step nearer, so every chain ends at the root.
pub spec fn leads_to_root(links: [Link?], marks: [Mark], root: Int) -> Bool {
  every clock, found in links {
    if clock != root and found is some(link) {
      (any mark in marks { mark.joins(clock, link.via) })
        and links.get(link.via) is some(some(next))
        and next.steps < link.steps
    }
  }
}

// No mark joins a clock that has a chain to one that has none.
pub spec fn misses_no_clock(links: [Link?], marks: [Mark]) -> Bool {
  every mark in marks {
    (links.get(mark.first.clock) is some(some(_)))
      == (links.get(mark.second.clock) is some(some(_)))
  }
}
