import ./packed_text { PackedText }
import ./phrases { Writer }

fn spelled(text: [u8]) -> (List<u8>, Survey) {
  var writer = Writer.new()
  writer.insert(text)
  coded = writer.finish()
  (coded, Survey.of(coded, 0) else panic("refused"))
}

fn shelf_of(texts: [List<u8>]) -> Shelf {
  var shelf = Shelf.new()
  for text in texts {
    (coded, survey) = spelled(text)
    shelf.push(coded, survey)
  }

  shelf
}

test "each sequence comes back from among the others" (texts: List<List<u8>>) {
  shelf = shelf_of(texts)
  for id, text in texts {
    var out = List.filled(text.size - text.size / 2, u8(0))
    shelf.record(id).decode(PackedText.new(), text.size / 2, edit out)
    expect out == text[text.size / 2..]
  }
}

test "replacing a sequence leaves the shelf as if it had been there from the start" (
  first: List<List<u8>>,
  changes: List<(u8, List<u8>)>,
) {
  var texts = first + [[]], shelf = shelf_of(texts)
  for (choice, text) in changes {
    id = Int(choice) % texts.size
    texts[id] = text
    (coded, survey) = spelled(text)
    old_coded = copy shelf.record(id).coded
    expect shelf.replace(id, coded, survey).coded == old_coded
    expect shelf == shelf_of(texts)
  }
}
