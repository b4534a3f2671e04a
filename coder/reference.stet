// The letters that sequences are copied from.
//
// The reference is a series of pieces: the original, and then each stretch that was added. In the
// text, each piece is followed by its other strand. So a copy from either strand just reads on from
// its cursor, and a position keeps its meaning however much is appended.
import ./index { Index }
import ./letters
import ./packed_text { PackedText }

pub type Reference {
  pub readonly text: PackedText = PackedText.new(),
  pub readonly pieces: List<List<u8>> = [],

  // Decoding doesn't need the index, so it lags behind the text until `update_index` is called.
  pub readonly index: Index = Index.new(),
}
  claim @text.letters == @pieces.flat_map(piece => piece + letters.flipped(piece))

pub fn Reference.new() -> Reference { Reference {} }

pub fn Reference.append(edit self, take piece: List<u8>) {
  claim @text.size >= old @text.size and @pieces == old @pieces + [old piece]
  claim @text.letters.starts_with(old @text.letters)

  @text.append_strands(piece)
  @pieces.push(piece)
}

pub fn Reference.update_index(edit self) {
  claim identical(@text, old @text) and @pieces == old @pieces

  @index.catch_up(@text)
}
