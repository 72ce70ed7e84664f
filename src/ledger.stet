// Tells which of a timeline's files can be made again from the originals.
//
// A corrected copy has no original's bytes, and nothing in it says whether a run or a person set
// its time. So the timeline's marker lists each one, with the original that it was made from.
import ./fingerprint { Fingerprint }

// `written` is of the copy. Its name matters only where two originals gave the same bytes.
pub data CorrectedCopy { name_hash: u64, written: Fingerprint, original: Fingerprint }

pub fn hash_of_name(name: Str) -> u64 { Fingerprint.of(name).hash }

pub type Ledger {
  by_bytes: Map<Fingerprint, List<CorrectedCopy>>,
  pub readonly listed: ProofOnly<List<CorrectedCopy>>,
}
  claim every written, alike in @by_bytes {
    not alike.is_empty() and alike == @listed.filter(each => each.written == written)
  }
  claim every each in @listed { @by_bytes.has(each.written) }

pub fn Ledger.of(listed: [CorrectedCopy]) -> Ledger {
  claim result.listed == listed

  Ledger { by_bytes: listed.group_by(each => each.written), listed: proof_only(listed) }
}

// Whether a file with this name and these bytes is an untouched copy of one of the `originals`.
pub fn Ledger.is_copy(self, name: Str, found: Fingerprint, originals: Set<Fingerprint>) -> Bool {
  // Nothing passes that couldn't be made again.
  claim if result {
    originals.has(found)
      or any each in @listed { each.written == found and originals.has(each.original) }
  }

  // A listed copy passes under any name while all that gave its bytes are there.
  claim if (originals.has(found) or any each in @listed { each.written == found })
      and every each in @listed { each.written != found or originals.has(each.original) } {
    result
  }

  alike = @by_bytes.get(found) else return originals.has(found)
  if alike.first_where(each => each.name_hash == hash_of_name(name)) is some(own) {
    return originals.has(own.original)
  }

  // If it's been renamed, it could be any of them.
  originals.has(found) or alike.all(each => originals.has(each.original))
}
