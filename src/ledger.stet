// Tells which of a timeline's files can be made again from the originals.
//
// A corrected copy has no original's bytes, and nothing in it says whether a run or a person set
// its time. So the timeline's marker lists each one, with the original that it was made from.
import ./fingerprint { Fingerprint }

// `written` is of the copy. Its name matters only where two originals gave the same bytes.
pub data CorrectedCopy { name_hash: u64, written: Fingerprint, original: Fingerprint }

pub fn hash_of_name(name: Str) -> u64 { Fingerprint.of(name).hash }

pub type Ledger { by_bytes: Map<Fingerprint, List<CorrectedCopy>> }

pub fn Ledger.of(listed: [CorrectedCopy]) -> Ledger {
  Ledger { by_bytes: listed.group_by(each => each.written) }
}

// Whether a file with this name and these bytes is an untouched copy of one of the `originals`.
pub fn Ledger.is_copy(self, name: Str, found: Fingerprint, originals: Set<Fingerprint>) -> Bool {
  alike = @by_bytes.get(found) else return originals.has(found)
  if alike.first_where(each => each.name_hash == hash_of_name(name)) is some(own) {
    return originals.has(own.original)
  }

  // If it's been renamed, it could be any of them.
  originals.has(found) or alike.all(each => originals.has(each.original))
}
