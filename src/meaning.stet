// Defines the codes that a transcript can mean, once its phrases are known. The graph and the
// search are proved against this.

import ./dictation { Dictation }
import ./phrases { Glyph, Phrase }
import ./shape { Shape, heard_code_fits, heard_code_only_adds_marks, only_adds_marks }
import ./unsaid_marks { WrittenMarks }

// The phrases that were found among a transcript's terms, and the shape that they have to fit.
pub spec data Puzzle { phrases: List<Phrase>, term_count: Int, shape: Shape }

// These let a claim range over lists of any length.
pub spec data Code { bytes: List<u8> }
pub spec data Spelling { glyphs: List<Glyph> }

// The unlikely phrases are only used if nothing fits without them and the plausible ones.
pub spec fn puzzle_of(said: Dictation, shape: Shape) -> Puzzle {
  likely = Puzzle { phrases: said.phrases, term_count: said.terms.size, shape }
  if likely.has_answer() {
    Puzzle { ..likely, phrases: said.phrases + said.plausible }
  } else {
    Puzzle { ..likely, phrases: said.phrases + said.plausible + said.unlikely }
  }
}

pub spec fn Puzzle.has_answer(self) -> Bool {
  any code: Code { @can_mean(code.bytes) }
}

// Whether some chain of phrases covers all the terms, and the shape hears it as this code.
pub spec fn Puzzle.can_mean(self, code: [u8]) -> Bool {
  any said: Spelling { @can_say(0, said.glyphs) and @shape.hears(said.glyphs, code) }
}

// Whether a chain of phrases from this term to the last one gives just these glyphs.
pub spec fn Puzzle.can_say(self, term: Int, glyphs: [Glyph]) -> Bool {
  decreases @term_count - term

  if term >= @term_count { return term == @term_count and glyphs.is_empty() }
  any phrase in @phrases {
    phrase.from == term and term < phrase.to and any size in 0..glyphs.size + 1 {
      gives(phrase, 0, glyphs, size) and @can_say(phrase.to, glyphs[size..])
    }
  }
}

// Whether glyphs[..size] is what's left of a phrase after its first `done` glyphs. Spare ones may
// be left out, as long as one remains.
pub spec fn gives(phrase: Phrase, done: Int, glyphs: [Glyph], size: Int) -> Bool {
  if phrase.glyphs.is_empty() { return size == 0 }
  done >= 0
    and 0 < size <= glyphs.size
    and phrase.glyphs.size - phrase.spare <= done + size <= phrase.glyphs.size
    and every at in 0..size { glyphs[at] == phrase.glyphs[done + at] }
}

// Whether the code is all that some chain of phrases says, with nothing added but fixed marks of
// this shape, and none where a glyph bars it.
pub spec fn Puzzle.is_true_to_words(self, code: [u8], shape: Shape) -> Bool {
  any said: Spelling {
    @can_say(0, said.glyphs) and only_adds_marks(shape, WrittenMarks {}, said.glyphs, code)
  }
}

pub proof fn meant_code_is_true_to_words(puzzle: Puzzle, code: [u8], shape: Shape) {
  require puzzle.can_mean(code), puzzle.shape == shape or puzzle.shape == shape.without_filling()
  claim puzzle.is_true_to_words(code, shape)

  prove every said: Spelling {
    if puzzle.shape.hears(said.glyphs, code) {
      only_adds_marks(shape, WrittenMarks {}, said.glyphs, code)
    }
  } by {
    heard_code_only_adds_marks(shape, puzzle.shape, said.glyphs, code)
  }
}

pub proof fn meant_code_fits(puzzle: Puzzle, code: [u8]) {
  require puzzle.can_mean(code)
  claim puzzle.shape.describes(code)

  prove every said: Spelling {
    if puzzle.shape.hears(said.glyphs, code) { puzzle.shape.describes(code) }
  } by {
    heard_code_fits(puzzle.shape, said.glyphs, code)
  }
}
