import ./chains
import ./races { Race }

test "two cameras share a group just if a chain of pairs joins them, and keep their order there" {
  for seed in 0..300 {
    race = Race.sparse(seed, 0.0, 0.0)
    count = race.clocks.size
    Split { groups, seats } = split(race.setup(), race.marks)
    expect groups.sum(group => group.marks.size) == race.marks.size

    pairs = race.marks.filter(mark => not mark.touches(count))
    for camera, seat in seats {
      is_joined = chains.trace(count, pairs, camera).map(link => link is not none)
      expect seats.map(other => other.group == seat.group) == is_joined
      expect seat.clock == is_joined[..camera].count(joined => joined)
    }
  }
}
