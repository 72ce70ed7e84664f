// Tells whether two files have the same bytes, without keeping either in memory.
import io
import system
import xxh { Xxh64 }

pub data Fingerprint { size: Int, hash: u64 }

pub spec fn Fingerprint.is_of(self, contents: [u8]) -> Bool {
  @size == contents.size and @hash == xxh.xxh64_spec(contents, 0)
}

// Takes a file's bytes a piece at a time.
pub type Hasher { size: Int, hash: Xxh64, pub readonly seen: ProofOnly<List<u8>> }
  claim @size == @seen.size
  claim any start: Xxh64 { start.is_new(0) and @hash.is_after_add(start, @seen) }

pub fn Hasher.new() -> Hasher {
  claim result.seen.is_empty()

  Hasher { size: 0, hash: Xxh64.new(), seen: proof_only([]) }
}

pub fn Hasher.add(edit self, piece: [u8]) {
  claim @seen == old @seen + piece

  spec was = @hash
  @hash.add(piece)
  prove every start: Xxh64 {
    if was.is_after_add(start, @seen) { @hash.is_after_add(start, @seen + piece) }
  } by {
    xxh.adds_join64(start, was, @hash, @seen, piece)
  }

  @size += piece.size
  @seen = proof_only(@seen + piece)
}

pub fn Hasher.fingerprint(self) -> Fingerprint {
  claim result.is_of(@seen)

  Fingerprint { size: @size, hash: @hash.digest() }
}

pub fn Fingerprint.of(contents: [u8]) -> Fingerprint {
  claim result.is_of(contents)

  var hasher = Hasher.new()
  hasher.add(contents)
  hasher.fingerprint()
}

// It's of the whole file, if nothing changes that meanwhile.
pub fn Fingerprint.read(folder: io.Folder, name: Str) -> Fingerprint {
  claim never uses files except [files.read]
  claim every contents: List<u8> {
    if succeeds and io.holds(folder.name_of(name), contents) { result.is_of(contents) }
  }

  file = folder.open(name)
  var input = file.reader(), hasher = Hasher.new()
  while input.fill(1) > 0 {
    invariant input.name == file.name and input.end == system.no_limit
    invariant every contents: List<u8> {
      if io.holds(file.name, contents) {
        input.position() <= contents.size and hasher.seen == contents[..input.position()]
      }
    }

    hasher.add(input.buffered())
    input.skip(input.buffered().size)
  }

  hasher.fingerprint()
}
