// What to ask a speaker about a position at which the open codes differ.

import ./differences { Difference }
import ./shape { Shape }
import ./speech

// The character is none for the choice that the code ends there. As an answer, `words` picks this
// choice and no other.
pub data Choice { character: Char?, words: Text }

pub spec fn Choice.is_in(self, code: [u8], position: Size) -> Bool {
  if position < code.size { @character == Char(code[position]) } else { @character is none }
}

// The position counts from 0. The choices are in ASCII order, with "nothing" last.
pub data Question { position: Size, choices: List<Choice>, sentence: Text }

pub const nothing = "nothing"

// People can't count to a position, so the sentence spells this many characters before it.
const lead_in = 3

// `before` is what all the codes have before the position.
pub fn about(difference: Difference, before: Str, shape: Shape) -> Question {
  claim result.position == difference.position
  claim every character: Char? {
    result.choices.any(choice => choice.character == character)
      == if character is some(c) { difference.choices.has(c) } else { difference.can_be_absent }
  }

  var choices = difference.choices.map(character => {
    Choice { character, words: words_for(u8(Int(character)), difference.choices, shape) }
  })

  if difference.can_be_absent { choices.push(Choice { character: none, words: nothing }) }

  place = if before.is_empty() {
    "At the start"
  } else {
    "After {speech.say(speech.glyphs_of(before.last_bytes(lead_in), shape))}"
  }

  sentence = "{place}, is it {choices.map(choice => choice.words).join(", or ")}?"
  Question { position: difference.position, choices, sentence }
}

// In an answer, a letter with no case means both cases, where in a code it would be lower case.
fn words_for(character: u8, choices: [Char], shape: Shape) -> Text {
  var glyph = speech.glyph_of(character, shape)
  if character is 'a'..='z' and choices.has(Char(character.upper_ascii())) { glyph.case = :lower }
  if character is 'A'..='Z' and choices.has(Char(character.lower_ascii())) { glyph.case = :upper }
  speech.say([glyph])
}
