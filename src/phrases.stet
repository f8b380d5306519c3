// A phrase is one way to read some neighboring terms, whatever the shape. A way to read the whole
// transcript is a chain of phrases, each starting where the one before it ends.

import ./numbers
import ./terms { Term, indexes }

// A character as it was said. A letter is kept in lower case.
pub data Glyph { character: u8 }

pub data Phrase {
  // It covers the terms in from..to, and there's at least one.
  from: Size,
  to: Size,
  glyphs: List<Glyph>,
  // The terms that spell the glyphs.
  sources: List<Size>,
}

// Returns the character that the glyph is when it has to be one of a set.
pub fn Glyph.within(self, allowed: AsciiSet) -> u8? {
  [@character, @character.upper_ascii()].first_where(c => allowed.has(c))
}

pub fn read(terms: [Term]) -> List<Phrase> {
  var phrases = List<Phrase>()
  for at, term in terms {
    for reading in term.readings { phrases.push(spelling(reading, at, at + 1)) }
    for number in numbers.starting_at(terms, at) {
      if number.end > at + 1 { phrases.push(spelling("{number.value}", at, number.end)) }
    }
  }

  phrases
}

// The phrase in which all the terms in from..to spell a text.
fn spelling(text: Str, from: Size, to: Size) -> Phrase {
  glyphs = text.bytes.map(character => Glyph { character })
  Phrase { from, to, glyphs, sources: indexes(from, to) }
}
