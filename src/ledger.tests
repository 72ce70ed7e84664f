fn corrected(name: Str, written: Str, original: Str) -> CorrectedCopy {
  CorrectedCopy {
    name_hash: hash_of_name(name),
    written: Fingerprint.of(written),
    original: Fingerprint.of(original),
  }
}

// Two of the originals differ only in their times, so their copies are alike.
fn is_copy(name: Str, contents: Str, originals: [Str]) -> Bool {
  ledger = Ledger.of([
    corrected("1", "gun at 9", "gun at 8"),
    corrected("2", "win at 11", "win at 10"),
    corrected("3", "win at 11", "win at 12"),
  ])

  ledger.is_copy(
    name,
    Fingerprint.of(contents),
    Set.of(originals.map(each => Fingerprint.of(each))),
  )
}

test "a corrected copy needs its own bytes and its original, whatever it's called" {
  name = each("1", "2", "renamed")
  expect is_copy(name, "gun at 9", ["gun at 8"])
  expect not is_copy(name, "gun at 9", ["gun at 7", "win at 10"])
  expect not is_copy(name, "gun at 7", ["gun at 8", "win at 10"])
}

test "any other file needs an original that has its bytes" {
  expect is_copy("4", "movie", ["movie"]) and not is_copy("4", "movie", ["gun at 8"])
}

test "copies that are alike each need their own original, and a renamed one needs both" {
  expect is_copy("2", "win at 11", ["win at 10"]) and not is_copy("3", "win at 11", ["win at 10"])
  expect not is_copy("renamed", "win at 11", [each("win at 10", "win at 12")])
  expect is_copy("renamed", "win at 11", ["win at 10", "win at 12"])
}

test "an original that's been overwritten with its copy has changed" {
  expect not is_copy("1", "gun at 9", ["gun at 9"])
}
