// Says what --fix-exif changes in each copy.
import zone { Zone }
import ./patches { Patch, patches_to }
import ./sources { Sources, read_part }
import ./timeline { PlannedCopy }

// `patches` has the copies that differ from their originals, by their pictures' positions in the
// album. `without_room` has the paths of the pictures that can't be corrected.
pub data Fixes { patches: Map<Size, List<Patch>> = Map(), without_room: List<Text> = [] }

// A picture that's set apart has none in `times`.
pub fn Fixes.read(sources: Sources, copies: [PlannedCopy], times: [Int?], local: Zone) -> Fixes {
  claim never uses files except [files.read]

  // A copy is only patched if it's in the timeline and has an Exif time, and then to its own time.
  claim if succeeds {
    every position, patches in result.patches {
      times.get(position) is some(some(_))
        and sources.album.pictures.get(position)?.original.stamp is not none
        and any planned in copies {
          planned.picture == position and any patches_to(time, _, _) returned some(found) {
            time == planned.modified and found == patches
          }
        }
    }
  }

  var fixes = Fixes {}
  for planned in copies {
    picture = sources.album.pictures[planned.picture]
    if times[planned.picture] is none or picture.original.stamp is none { continue }

    file = sources.open(planned.picture)
    found = patches_to(planned.modified, local, (at, size) => {
      read_part(file, picture.original.size, at, size)
    })

    sources.check_unchanged(planned.picture, file)
    match take found {
      none => fixes.without_room.push(sources.album.path_of(picture))
      some(patches) => if not patches.is_empty() { fixes.patches[planned.picture] = patches }
    }
  }

  fixes
}
