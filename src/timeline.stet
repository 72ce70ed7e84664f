// Puts the pictures in order, and names their copies.
import time { max_millis, min_millis }
import zone { Zone }
import ./album { Album }
import ./copy_names { name_of, set_apart_folder }
import ./numbering
import ./units { Millis }

// `picture` is a position in the album.
data Slot { picture: Size, true_time: Int }

// `name` is a path below the new folder, and `modified` the copy's file time.
pub data PlannedCopy { picture: Size, name: Text, modified: Millis }

// A picture's corrected time is before the year 0 or after 9999.
pub data OffTheCalendar { path: Text }

// Returns a copy for each picture: those of the timeline in order, and then those set apart.
// `times` has each picture's corrected time, or none if it's set apart.
pub fn plan(album: Album, times: [Int?], local: Zone) -> List<PlannedCopy> {
  proved require is_in_order(album, times)
  claim if succeeds {
    every i in 0..album.pictures.size { result.count(planned => planned.picture == i) == 1 }
  }

  // Just the pictures that have no time are set apart.
  claim if succeeds {
    every planned in result {
      is_in_timeline(planned, times) or is_set_apart(planned, album, times)
    }
  }

  // A name in the timeline is made of the copy's place in it, its file time and its own picture.
  claim if succeeds {
    count = result.count(planned => is_in_timeline(planned, times))
    every i, planned in result {
      if is_in_timeline(planned, times) {
        i < count
          and planned.name == name_of(album, planned.picture, i + 1, count, planned.modified, local)
      }
    }
  }

  // Sorted by name, its copies are in the order of their times, and each camera's in its own order.
  claim if succeeds {
    every j in 0..result.size {
      every i in 0..j {
        if is_in_timeline(result[j], times) {
          is_in_timeline(result[i], times) and goes_before(result[i], result[j], album)
        }
      }
    }
  }

  // No copy takes another's name, unless two originals had the same path.
  claim if succeeds {
    every j in 0..result.size {
      every i in 0..j {
        if result[i].name == result[j].name {
          album.path_of(album.pictures[result[i].picture])
            == album.path_of(album.pictures[result[j].picture])
        }
      }
    }
  }

  // It refuses nothing but a time that no file could have.
  claim if fails { is_off_the_calendar(times) }

  placed = timeline_copies(album, times, local)
  apart = copies_set_apart(album, times)
  prove apart.count(planned => is_in_timeline(planned, times)) == 0
  placed + apart
}

// There's an entry for each picture, and no time is earlier than one before it from its camera.
pub spec fn is_in_order(album: Album, times: [Int?]) -> Bool {
  times.size == album.pictures.size and every j in 0..times.size {
    every i in 0..j {
      if album.pictures[i].reading.clock == album.pictures[j].reading.clock
          and times[i] is some(early)
          and times[j] is some(late) {
        early <= late
      }
    }
  }
}

// The copy has its picture's corrected time, and its name begins with a digit.
spec fn is_in_timeline(planned: PlannedCopy, times: [Int?]) -> Bool {
  times.get(planned.picture) is some(some(time))
    and planned.modified == time
    and planned.name.size > 0
    and '0' <= planned.name[0] <= '9'
}

// The copy keeps its original's path and file time.
spec fn is_set_apart(planned: PlannedCopy, album: Album, times: [Int?]) -> Bool {
  album.pictures.get(planned.picture) is some(picture)
    and times.get(planned.picture) is some(none)
    and planned.modified == picture.original.modified
    and album.folder_names.get(picture.folder) is some(folder)
    and planned.name == "set-apart/" + folder + "/" + picture.original.name
}

// The album has each camera's pictures in their original order.
spec fn goes_before(one: PlannedCopy, other: PlannedCopy, album: Album) -> Bool {
  one.name < other.name
    and one.modified <= other.modified
    and (album.pictures.get(one.picture)?.reading.clock
        != album.pictures.get(other.picture)?.reading.clock
      or one.picture < other.picture)
}

spec fn is_off_the_calendar(times: [Int?]) -> Bool {
  any found in times {
    found is some(time) and not (min_millis <= time <= max_millis)
  }
}

fn timeline_copies(album: Album, times: [Int?], local: Zone) -> List<PlannedCopy> {
  proved require is_in_order(album, times)
  claim if succeeds {
    every i, time in times {
      result.count(planned => planned.picture == i) == if time is none { 0 } else { 1 }
    }
  }

  claim if succeeds {
    every i, planned in result {
      is_in_timeline(planned, times)
        and planned.name
          == name_of(album, planned.picture, i + 1, result.size, planned.modified, local)
    }
  }

  claim if succeeds {
    every j in 0..result.size {
      every i in 0..j { goes_before(result[i], result[j], album) }
    }
  }

  claim if fails { is_off_the_calendar(times) }

  slots = arrange(times)
  var copies = List<PlannedCopy>()
  for position, slot in slots {
    invariant copies.size == position
    invariant every i, planned in copies {
      planned.picture == slots[i].picture
        and planned.modified == slots[i].true_time
        and planned.name
          == name_of(album, planned.picture, i + 1, slots.size, planned.modified, local)
        and numbering.spelled(i + 1, slots.size).is_prefix_of(planned.name)
    }

    modified = Millis.of(slot.true_time)
      else fail OffTheCalendar { path: album.path_of(album.pictures[slot.picture]) }

    name = name_of(album, slot.picture, position + 1, slots.size, modified, local)
    copies.push(PlannedCopy { picture: slot.picture, name, modified })
  }

  prove every j in 0..copies.size {
    every i in 0..j { copies[i].name < copies[j].name }
  } by {
    numbering.names_sort(copies[i].name, copies[j].name, i + 1, j + 1, slots.size)
  }

  copies
}

fn copies_set_apart(album: Album, times: [Int?]) -> List<PlannedCopy> {
  proved require times.size == album.pictures.size
  claim every i, time in times {
    result.count(planned => planned.picture == i) == if time is none { 1 } else { 0 }
  }

  claim every planned in result { is_set_apart(planned, album, times) }

  var copies = List<PlannedCopy>()
  for i, picture in album.pictures {
    invariant every j, time in times {
      copies.count(planned => planned.picture == j) == if j < i and time is none { 1 } else { 0 }
    }

    if times[i] is none {
      name = "{set_apart_folder}/{album.path_of(picture)}"
      copies.push(PlannedCopy { picture: i, name, modified: picture.original.modified })
    }
  }

  copies
}

// Returns the pictures that have times, in the order of those, and then in the album's.
fn arrange(times: [Int?]) -> List<Slot> {
  claim every i, time in times {
    result.count(slot => slot.picture == i) == if time is none { 0 } else { 1 }
  }

  claim every slot in result { times.get(slot.picture) == some(some(slot.true_time)) }
  claim every j in 0..result.size {
    every i in 0..j {
      result[i].true_time < result[j].true_time
        or (result[i].true_time == result[j].true_time and result[i].picture <= result[j].picture)
    }
  }

  var slots = List<Slot>()
  for picture, found in times {
    invariant every i, time in times {
      slots.count(slot => slot.picture == i) == if i < picture and time is not none { 1 } else { 0 }
    }

    if found is some(true_time) { slots.push(Slot { picture, true_time }) }
  }

  slots.sort_by(slot => (slot.true_time, slot.picture))
  slots
}
