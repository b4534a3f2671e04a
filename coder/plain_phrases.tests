// A plain decoder, and phrases to try on it and on the real one.
import random
import ./phrases { Case, Phrase, Writer }
import ./samples

// Decodes a whole sequence from the reference's bytes, a letter at a time.
pub fn plainly_decoded(coded: [u8], text: [u8]) -> List<u8> {
  var out = List<u8>(), offset = 0, cursor = 0, case = Case.as_reference
  while offset < coded.size {
    Phrase { copy_size, change } = phrases.read_phrase(coded, edit offset) else panic("no phrase")
    for letter in text[cursor..cursor + copy_size] { out.push(case.apply(letter)) }
    cursor += copy_size
    match change {
      :substitute(base) => out.push(case.of_substitute(base, text[cursor]))
      :insert(literal) | :replace(literal) => {
        for at in 0..literal.size { out.push(plain_letter(literal, at)) }
      }
      :set_case(next) => case = next
      :move(_) => {}
    }

    cursor += change.shift()
  }

  out
}

fn plain_letter(literal: phrases.Literal, at: Size) -> u8 {
  match literal.form {
    :upper_bases => "ACTG".bytes[(literal.payload[at / 4] >> (at % 4 * 2)) & 3]
    :lower_bases => "actg".bytes[(literal.payload[at / 4] >> (at % 4 * 2)) & 3]
    :run => literal.payload[0]
    :raw => literal.payload[at]
  }
}

// Any phrases that stay inside a text, and not only those that the parser would choose.
pub fn random_phrases(edit rng: random.Rng, text_size: Size) -> List<u8> {
  var writer = Writer.new(), cursor = 0
  other_chance = [0.02, 0.5][rng.below(2)]
  for _ in 0..rng.below(150) {
    size = min(rng.below([2, 20, 200][rng.below(3)]), text_size - cursor)
    writer.copy_letters(size)
    cursor += size
    if cursor < text_size and not rng.chance(other_chance) {
      writer.substitute("ACGT".bytes[rng.below(4)])
      cursor += 1
      continue
    }

    spelled = samples.awkward_text(edit rng, rng.below(100))
    match rng.below(4) {
      0 => writer.insert(spelled)
      1 => writer.set_case(Case.all[rng.below(3)])
      2 if cursor + spelled.size <= text_size => {
        writer.replace(spelled)
        cursor += spelled.size
      }
      else => {
        next = rng.below(text_size)
        writer.move(next - cursor)
        cursor = next
      }
    }
  }

  writer.finish()
}
