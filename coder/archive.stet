// Saves a bank as bytes: a signature, an Archive in Stet's binary format, and a CRC-32 of both.
//
// The index, the checkpoints and the pool aren't saved. They're worked out again from the rest, so
// they can't disagree with it.
import bytes { Bytes }
import crc
import parallel
import ./packed_text { PackedText }
import ./phrases { Writer }
import ./reference { Reference }
import ./shelf { Shelf }
import ./sightings { Growth }
import ./survey { Survey }

const signature = "GENOBANK"

// Loading surveys this many sequences at a time, side by side.
const sequences_per_batch = 64

// Each piece of the reference is coded as a sequence that copies nothing, at two bits a base.
data Archive { growth: Growth?, pieces: List<[u8]>, sequences: List<Sequence> }
Archive is Bytes

data Sequence { reference_size: Size, coded: [u8] }

pub data Contents { growth: Growth?, reference: Reference, shelf: Shelf }

pub type LoadError = not_a_bank | damaged | reference_too_large(Size)

LoadError is Shown {
  fn text(self) -> Text {
    match self {
      :not_a_bank => "the bytes aren't a saved bank"
      :damaged => "the saved bank is damaged"
      :reference_too_large(limit) =>
        "the reference has more letters than max_reference_size, {limit}"
    }
  }
}

pub fn save(growth: Growth?, reference: Reference, shelf: Shelf) -> List<u8> {
  pieces = reference.pieces.map(piece => packed(piece))
  sealed(Archive {
    growth,
    pieces: pieces.map(piece => piece[..]),
    sequences: List.filled_by(shelf.entries.size, id => Sequence {
      reference_size: shelf.entries[id].outline.reference_size,
      coded: shelf.record(id).coded,
    }),
  })
}

fn packed(piece: [u8]) -> List<u8> {
  var writer = Writer.new()
  writer.insert(piece)
  writer.finish()
}

fn sealed(archive: Archive) -> List<u8> {
  var saved = copy signature.bytes

  // This leaves room for the format's own bytes, so that a large bank isn't moved as it's written.
  saved.reserve(
    archive.pieces.sum(piece => piece.size + 16)
      + archive.sequences.sum(each => each.coded.size + 32)
      + 64
  )

  bytes.encode_to(archive, edit saved)
  saved.put_le32(crc.crc32(0, saved))
  saved
}

pub fn load(saved: [u8], max_reference_size: Size) -> Contents fails LoadError {
  claim if succeeds { result.reference.pieces.size > 0 }
  claim if succeeds {
    every entry in result.shelf.entries {
      entry.outline.reference_size <= result.reference.text.size
    }
  }

  if not saved.starts_with(signature) { fail :not_a_bank }
  end = saved.size - 4
  body = saved.slice(signature.size, end) else fail :damaged
  if saved.load_le32(end) != crc.crc32(0, saved[..end]) { fail :damaged }
  Archive { growth, pieces, sequences } = bytes.try_decode<Archive>(body) else fail :damaged

  (reference, shelf) = parallel.both_complete(
    () => unpacked(pieces, max_reference_size),
    () => shelved(sequences, body.size),
  )
  if shelf.entries.any(entry => entry.outline.reference_size > reference.text.size) {
    fail :damaged
  }

  Contents { growth, reference, shelf }
}

fn shelved(sequences: [Sequence], max_byte_count: Size) -> Shelf fails LoadError {
  var shelf = Shelf.new()
  shelf.reserve(max_byte_count)
  for batch in sequences.chunks(sequences_per_batch) {
    surveys = parallel.map(batch, each => Survey.of(each.coded, each.reference_size))
    for number, survey in take surveys {
      shelf.push(batch[number].coded, take survey else fail :damaged)
    }
  }

  shelf
}

fn unpacked(pieces: [[u8]], max_size: Size) -> Reference fails LoadError {
  claim if succeeds { result.pieces.size == pieces.size and pieces.size > 0 }

  if pieces.is_empty() { fail :damaged }
  var reference = Reference.new(), room = max_size
  for number, coded in pieces {
    invariant reference.pieces.size == number

    // A few bytes can stand for a huge run of N, so the size is tested before it's allocated.
    survey = Survey.of(coded, 0) else fail :damaged
    size = survey.outline.size
    if size > room { fail :reference_too_large(max_size) }
    room -= size
    var piece = List.filled(size, u8(0))
    survey.record(coded).decode(PackedText.new(), 0, edit piece)
    reference.append(piece)
  }

  reference
}
