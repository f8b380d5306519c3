// The package's own spoken form of a code. It never groups digits or says "oh", since those have
// more than one reading.

import ./phrases { Glyph }
import ./shape { Shape }
import ./vocabulary

// The code has to fit the shape.
pub fn say(code: Str, shape: Shape) -> Text {
  code.bytes.map(character => say_character(character, shape)).join(", ")
}

fn say_character(character: u8, shape: Shape) -> Text {
  name = vocabulary.usual_name(character)
  if not character.is_letter() { return name }

  letter = "{Char(character.upper_ascii())} as in {name}"
  if not needs_case(character, shape) { return letter }
  if character is 'A'..='Z' { "capital {letter}" } else { "lowercase {letter}" }
}

const spoken_words: Set<Text> = all_spoken_words()

// Whether a word, given by its key, can be part of a code's spoken form.
pub fn uses_word(key: Str) -> Bool { spoken_words.has(key) }

fn all_spoken_words() -> Set<Text> {
  var all = Set<Text>()
  all.extend(["as", "in", "capital", "lowercase"])
  for code in 32..127 {
    character = u8(code)
    if character.is_letter() { all.add("{Char(character.lower_ascii())}") }
    for word in vocabulary.usual_name(character).words() { all.add(word) }
  }

  all
}

// Whether some part of the shape would hear the bare letter in the other case.
fn needs_case(letter: u8, shape: Shape) -> Bool {
  bare = Glyph { character: letter.lower_ascii() }
  shape.forms.any(
    runs => runs.any(run => bare.within(run.allowed) is some(heard) and heard != letter)
  )
}
