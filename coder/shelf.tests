import ./packed_text { PackedText }
import ./phrases { Writer }

test "each sequence comes back from among the others" (texts: List<List<u8>>) {
  var shelf = Shelf.new()
  for text in texts {
    var writer = Writer.new()
    writer.insert(text)
    coded = writer.finish()
    shelf.push(coded, Survey.of(coded, 0) else panic("refused"))
  }

  for id, text in texts {
    var out = List.filled(text.size - text.size / 2, u8(0))
    shelf.record(id).decode(PackedText.new(), text.size / 2, edit out)
    expect out == text[text.size / 2..]
  }
}
