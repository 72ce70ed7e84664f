// Puts the pictures in order, and names their copies.
import zone { Zone }
import ./album { Album, Picture }
import ./conversion { Conversion, exact_true_time, keeps_order }
import ./correction { Millis }
import ./marks { Reading }

// `picture` is a position in the album.
pub data Slot { picture: Size, true_time: Int }

// `name` is a path below the new folder, and `modified` the copy's file time.
pub data PlannedCopy { picture: Size, name: Text, modified: Millis }

// A picture's corrected time is before the year 0 or after 9999.
pub data OffTheCalendar { path: Text }

pub const set_apart_folder = "set-apart"

const max_name_bytes = 255

// Returns a copy for each picture: those of the timeline in order, and then those set apart.
pub fn plan(album: Album, conversions: [Conversion?], local: Zone) -> List<PlannedCopy> {
  claim if succeeds {
    every i in 0..album.pictures.size { result.count(planned => planned.picture == i) == 1 }
  }

  slots = arrange(album.pictures.map(picture => picture.reading), conversions)
  digits = max("{slots.size}".size, 4)
  var copies = List<PlannedCopy>()
  for position, slot in slots {
    invariant every i in 0..album.pictures.size {
      copies.count(planned => planned.picture == i)
        == slots[..position].count(done => done.picture == i)
    }

    picture = album.pictures[slot.picture]
    modified = Millis.of(slot.true_time) else fail OffTheCalendar { path: album.path_of(picture) }

    // The number keeps names apart, and in order within a second or when the clocks go back.
    number = (position + 1).zero_pad(digits)
    when = local.format("%Y-%m-%d_%H-%M-%S", Moment.from_ms(modified))
    name = "{number}_{when}_{album.folder_names[picture.folder]}_{picture.original.file_name()}"
    copies.push(PlannedCopy { picture: slot.picture, name: shorten(name), modified })
  }

  for i, picture in album.pictures {
    if conversions[picture.reading.clock] is none {
      name = "{set_apart_folder}/{album.path_of(picture)}"
      copies.push(PlannedCopy { picture: i, name, modified: picture.original.modified })
    }
  }

  copies
}

// Returns the pictures of the corrected cameras, in the order of their true times.
pub fn arrange(readings: [Reading], conversions: [Conversion?]) -> List<Slot> {
  claim every i, reading in readings {
    result.count(slot => slot.picture == i)
      == if conversions[reading.clock] is none { 0 } else { 1 }
  }

  claim every slot in result { is_corrected(slot, readings, conversions) }
  claim every j in 0..result.size {
    every i in 0..j { result[i].true_time <= result[j].true_time }
  }

  // No picture overtakes one that its camera took earlier.
  claim every j in 0..result.size {
    every i in 0..j {
      not was_taken_before(readings, result[j].picture, result[i].picture)
    }
  }

  var slots = List<Slot>()
  for picture, reading in readings {
    invariant every i, each in readings {
      slots.count(slot => slot.picture == i)
        == if i < picture and conversions[each.clock] is not none { 1 } else { 0 }
    }

    if conversions[reading.clock] is some(conversion) {
      slots.push(Slot { picture, true_time: conversion.true_time(reading.shown) })
    }
  }

  // A fast clock can give two readings one true time, so the reading is part of the key.
  slots.sort_by(slot => {
    (slot.true_time, readings[slot.picture].clock, readings[slot.picture].shown, slot.picture)
  })

  prove every j in 0..slots.size {
    every i in 0..j {
      not was_taken_before(readings, slots[j].picture, slots[i].picture)
    }
  } by {
    (later, earlier) = (readings[slots[j].picture], readings[slots[i].picture])
    if conversions[later.clock] is some(conversion) {
      keeps_order(conversion, later.shown, earlier.shown)
    }
  }

  slots
}

spec fn is_corrected(slot: Slot, readings: [Reading], conversions: [Conversion?]) -> Bool {
  readings.get(slot.picture) is some(reading)
    and conversions.get(reading.clock) is some(some(conversion))
    and slot.true_time == exact_true_time(conversion, reading.shown)
}

// Pictures that have the same reading are in the album in the order of their names.
spec fn was_taken_before(readings: [Reading], one: Int, other: Int) -> Bool {
  readings.get(one) is some(a)
    and readings.get(other) is some(b)
    and a.clock == b.clock
    and (a.shown < b.shown or (a.shown == b.shown and one < other))
}

// Cuts the middle out of a name that's too long for the disk, which keeps its number and its type.
fn shorten(name: Str) -> Text {
  if name.size <= max_name_bytes { return name }
  "{name.first_bytes(200)}~{name.last_bytes(max_name_bytes - 201)}"
}
