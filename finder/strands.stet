// The two strands, as a place's letters are read. The coder's own `letters.complement` leaves an
// ambiguous letter as it is, and saved banks depend on that.
import ./meaning

// Whether some letters are on the reference's strand.
pub type Strand = same | other

pub fn Strand.opposite(self) -> Strand {
  if self == :same { :other } else { :same }
}

// Returns the letters as they read on the other strand, in their own case.
pub fn turned(letters: [u8]) -> List<u8> {
  claim result == meaning.turned(letters)

  List.filled_by(letters.size, at => complements[letters[letters.size - 1 - at]])
}

const complements: [u8; 256] = all_complements()

fn all_complements() -> [u8; 256] {
  var all = [u8(0); 256]
  for byte in 0..256 { all[byte] = u8(byte) }
  for pair in "ATCGRYKMBVDHatcgrykmbvdh".bytes.chunks(2) { all.swap(pair[0], pair[1]) }
  all
}
