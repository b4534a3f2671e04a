// The letters that sequences are copied from.
//
// The reference is a series of pieces: the original, and then each stretch that was added. In the
// text, each piece is followed by its other strand. So a copy from either strand is a plain slice,
// and a position keeps its meaning however much is appended.
import ./index { Index }
import ./letters
import ./record { Span }

pub type Reference {
  pub readonly text: List<u8> = [],

  // Where each piece's own strand is in the text.
  pub readonly pieces: List<Span> = [],

  // Decoding doesn't need the index, so it lags behind the text until `update_index` is called.
  pub readonly index: Index = Index.new(),
}

pub fn Reference.new() -> Reference { Reference {} }

pub fn Reference.append(edit self, piece: [u8]) {
  claim @text.size >= old @text.size and @text[..old @text.size] == old @text

  @pieces.push(Span { start: @text.size, end: @text.size + piece.size })
  @text.reserve(2 * piece.size)
  @text.extend(piece)
  @text.extend(letters.other_strand(piece))
}

pub fn Reference.piece(self, number: Size) -> [u8] {
  @text[@pieces[number].start..@pieces[number].end]
}

pub fn Reference.update_index(edit self) {
  claim @text == old @text

  @index.catch_up(@text)
}
