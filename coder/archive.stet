// Saves a bank as bytes: a signature, an Archive in Stet's binary format, and a CRC-32 of both.
//
// The index, the checkpoints and the pool aren't saved. They're worked out again from the rest, so
// they can't disagree with it.
import bytes { Bytes }
import crc
import parallel
import ./meaning { State }
import ./packed_text { PackedText }
import ./phrases { Writer }
import ./reference { Reference }
import ./shelf { Shelf }
import ./sightings { Growth }
import ./survey { Survey }

const signature = "GENOBANK"

// Loading surveys this many sequences at a time, side by side.
const sequences_per_batch = 64

// Each piece of the reference is coded as a sequence that copies nothing, at two bits a base.
data Archive { growth: Growth?, pieces: List<[u8]>, sequences: List<Sequence> }
Archive is Bytes

data Sequence { reference_size: Size, coded: [u8] }

pub data Contents { growth: Growth?, reference: Reference, shelf: Shelf }

pub type LoadError = not_a_bank | damaged | reference_too_large(Size)

LoadError is Shown {
  fn text(self) -> Text {
    match self {
      :not_a_bank => "the bytes aren't a saved bank"
      :damaged => "the saved bank is damaged"
      :reference_too_large(limit) =>
        "the reference has more letters than max_reference_size, {limit}"
    }
  }
}

// Whether the bytes hold that bank. That leaves out their signature and checksum.
pub spec fn holds(saved: [u8], bank: Contents) -> Bool {
  any archive: Archive { archive.is_in(saved) and archive.has(bank) }
}

spec fn Archive.is_in(self, saved: [u8]) -> Bool {
  saved.size >= signature.size + 4 and bytes.spells(saved[signature.size..saved.size - 4], self)
}

spec fn Archive.has(self, bank: Contents) -> Bool {
  @growth == bank.growth
    and are_pieces(@pieces, bank.reference)
    and are_shelved(@sequences, bank.shelf)
}

spec fn are_pieces(pieces: [[u8]], reference: Reference) -> Bool {
  reference.pieces.size == pieces.size and every number, coded in pieces {
    reference.pieces[number] == meaning.decoded(coded, [], State {})
  }
}

spec fn are_shelved(sequences: [Sequence], shelf: Shelf) -> Bool {
  shelf.entries.size == sequences.size
    and every id, each in sequences { shelf.coded_of(id) == each.coded }
}

// Whether these are the settings, the reference and the sequences of that bank.
pub spec fn Contents.agree_with(self, bank: Contents) -> Bool {
  @growth == bank.growth
    and @reference.pieces == bank.reference.pieces
    and @shelf.sequences(@reference.text.letters)
      == bank.shelf.sequences(bank.reference.text.letters)
}

proof fn saved_tells_all(saved: [u8], loaded: Contents, bank: Contents) {
  require holds(saved, bank)
  require every archive: Archive {
    if archive.is_in(saved) { archive.has(loaded) }
  }

  claim loaded.agree_with(bank)
}

pub fn save(growth: Growth?, reference: Reference, shelf: Shelf) -> List<u8> {
  claim holds(result, Contents { growth, reference, shelf })

  pieces = reference.pieces.map(piece => packed(piece))
  archive = Archive {
    growth,
    pieces: pieces.map(piece => piece[..]),
    sequences: List.filled_by(shelf.entries.size, id => Sequence {
      reference_size: shelf.entries[id].outline.reference_size,
      coded: shelf.record(id).coded,
    }),
  }

  sealed(archive)
}

fn packed(piece: [u8]) -> List<u8> {
  claim meaning.decoded(result, [], State {}) == piece

  var writer = Writer.new()
  writer.insert(piece)
  writer.finish()
}

fn sealed(archive: Archive) -> List<u8> {
  claim archive.is_in(result)

  var saved = copy signature.bytes

  // This leaves room for the format's own bytes, so that a large bank isn't moved as it's written.
  saved.reserve(
    archive.pieces.sum(piece => piece.size + 16)
      + archive.sequences.sum(each => each.coded.size + 32)
      + 64
  )

  bytes.encode_to(archive, edit saved)
  saved.put_le32(crc.crc32(0, saved))
  saved
}

pub fn load(saved: [u8], max_reference_size: Size) -> Contents fails LoadError {
  claim if succeeds { result.reference.pieces.size > 0 }
  claim every bank: Contents {
    if succeeds and holds(saved, bank) { result.agree_with(bank) }
  }

  claim if succeeds {
    every entry in result.shelf.entries {
      entry.outline.reference_size <= result.reference.text.size
    }
  }

  if not saved.starts_with(signature) { fail :not_a_bank }
  end = saved.size - 4
  body = saved.slice(signature.size, end) else fail :damaged
  if saved.load_le32(end) != crc.crc32(0, saved[..end]) { fail :damaged }
  decoded = bytes.try_decode<Archive>(body) else fail :damaged
  contents = decoded.contents(max_reference_size, body.size)

  prove every bank: Contents {
    if holds(saved, bank) { contents.agree_with(bank) }
  } by {
    saved_tells_all(saved, contents, bank)
  }

  contents
}

fn Archive.contents(self, max_reference_size: Size, byte_count: Size) -> Contents fails LoadError {
  claim if succeeds { @has(result) and result.reference.pieces.size > 0 }
  claim if succeeds {
    every entry in result.shelf.entries {
      entry.outline.reference_size <= result.reference.text.size
    }
  }

  Archive { growth, pieces, sequences } = self
  (reference, shelf) = parallel.both_complete(
    () => unpacked(pieces, max_reference_size),
    () => shelved(sequences, byte_count),
  )
  if shelf.entries.any(entry => entry.outline.reference_size > reference.text.size) {
    fail :damaged
  }

  Contents { growth, reference, shelf }
}

fn shelved(sequences: [Sequence], max_byte_count: Size) -> Shelf fails LoadError {
  claim if succeeds { are_shelved(sequences, result) }

  var shelf = Shelf.new()
  shelf.reserve(max_byte_count)
  while shelf.entries.size < sequences.size {
    decreases sequences.size - shelf.entries.size

    first = shelf.entries.size
    batch = sequences[first..].first_items(sequences_per_batch)
    surveys = parallel.map(batch, each => Survey.of(each.coded, each.reference_size))
    for number, survey in take surveys {
      invariant are_shelved(sequences[..first + number], shelf)

      shelf.push(batch[number].coded, take survey else fail :damaged)
    }
  }

  shelf
}

fn unpacked(pieces: [[u8]], max_size: Size) -> Reference fails LoadError {
  claim if succeeds { are_pieces(pieces, result) and pieces.size > 0 }

  if pieces.is_empty() { fail :damaged }
  var reference = Reference.new(), room = max_size
  for coded in pieces {
    // A few bytes can stand for a huge run of N, so the size is tested before it's allocated.
    survey = Survey.of(coded, 0) else fail :damaged
    size = survey.outline.size
    if size > room { fail :reference_too_large(max_size) }
    room -= size
    var piece = List.filled(size, u8(0))
    survey.record(coded).decode(PackedText.new(), 0, edit piece)
    reference.append(piece)
  }

  reference
}
