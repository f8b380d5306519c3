// The package's own spoken form of a code. It never groups digits or says "oh", since those have
// more than one reading.

import ./phrases { Glyph }
import ./shape { Shape }
import ./vocabulary

// What has to be said of each character, for a shape to hear it as nothing else.
pub fn glyphs_of(code: Str, shape: Shape) -> List<Glyph> {
  claim shape.are_clear(result, code.bytes)

  code.bytes.map(character => glyph_of(character, shape))
}

pub fn glyph_of(character: u8, shape: Shape) -> Glyph {
  claim shape.is_clear(result, character)

  bare = Glyph { character: character.lower_ascii() }
  if not character.is_letter() or not needs_case(character, shape) { return bare }
  Glyph { ..bare, case: if character is 'A'..='Z' { :upper } else { :lower } }
}

// The glyphs have to be printable.
pub fn say(glyphs: [Glyph]) -> Text { glyphs.map(say_glyph).join(", ") }

fn say_glyph(glyph: Glyph) -> Text {
  name = vocabulary.usual_name(glyph.character)
  if not glyph.character.is_letter() { return name }

  letter = "{Char(glyph.character.upper_ascii())} as in {name}"
  match glyph.case {
    some(:upper) => "capital {letter}"
    some(:lower) => "lowercase {letter}"
    none => letter
  }
}

const spoken_words: Set<Text> = all_spoken_words()

// Whether a word, given by its key, can be part of a code's spoken form.
pub fn uses_word(key: Str) -> Bool { spoken_words.has(key) }

fn all_spoken_words() -> Set<Text> {
  var all = Set<Text>()
  all.extend(["as", "in", "capital", "lowercase"])
  for code in 32..127 {
    character = u8(code)
    if character.is_letter() { all.add("{Char(character.lower_ascii())}") }
    for word in vocabulary.usual_name(character).words() { all.add(word) }
  }

  all
}

// Whether some part of the shape would hear the bare letter in the other case.
fn needs_case(letter: u8, shape: Shape) -> Bool {
  bare = Glyph { character: letter.lower_ascii() }
  shape.forms.any(
    runs => runs.any(run => bare.within(run.allowed) is some(heard) and heard != letter)
  )
}
