// A rule about two of the package's calls.

import ./spelled { Options, Shape }
import ./src/dictation
import ./src/meaning { Code }
import ./src/read_back
import ./src/speech

// Under any shape and options, a code's spoken form parses to that code alone, provided that its
// words are read as the characters that were said.
pub fn spoken_code_parses_back(code: Str, shape: Shape, options: Options) -> Bool {
  claim result

  spoken = spelled.speak(code, shape) catch _ { return true }
  said = dictation.read(spoken, options.fillers, shape.takes_whole_words)
  glyphs = speech.glyphs_of(code, shape)
  if not read_back.only_says(said, glyphs) { return true }

  proof read_back.spoken_code_means_itself(said, shape, glyphs, code.bytes)
  prove meaning.puzzle_of(said, shape).can_mean(Code { bytes: code.bytes }.bytes)
  parsed = spelled.parse(spoken, shape, options) catch _ { return false }
  prove if parsed is :several(all, _) {
    every each in all { each.text == code }
  } by {
    if parsed is :several(all, _) {
      prove every each in all { each.text == code } by {
        wrapped = Code { bytes: each.text.bytes }
        prove meaning.puzzle_of(said, shape).can_mean(wrapped.bytes)
      }
    }
  }

  prove if parsed is :several(all, _) { all[0].text < all[1].text }

  parsed is :one(only) and only.text == code
}
