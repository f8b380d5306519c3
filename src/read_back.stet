// The spoken form of a code can only mean that code, as long as its words are read as the glyphs
// that were said. That step doesn't depend on the pattern, and read_back.tests tests it.

import ./dictation { Dictation }
import ./graph
import ./meaning { Code, Puzzle, Spelling, gives }
import ./phrases { Glyph, Phrase }
import ./search
import ./shape { Shape, clear_glyphs_have_one_code }
import ./speech
import ./words

// The shape to fit some words to. A spoken form leaves no mark out, so none is filled in. Otherwise
// what's said for 1234 under `\d{4}|\d{2}-\d{2}` would read back as 12-34 too.
pub fn shape_for(said: Dictation, shape: Shape) -> Shape {
  // The filling is turned off for a spoken form, and for nothing else.
  claim result == shape
    or (result == shape.without_filling() and any code: Text {
      shape.describes(code.bytes) and words_for(code, shape) == words.keys(said.words)
    })

  claim every code: Text {
    if means_only(said, shape, code.bytes) and words_for(code, shape) == words.keys(said.words) {
      not result.fills_marks
    }
  }

  if shape.fills_marks and is_spoken_form(said, shape) { shape.without_filling() } else { shape }
}

// Whether the words are just those that `speak` says for some code of the shape.
fn is_spoken_form(said: Dictation, shape: Shape) -> Bool {
  claim if result {
    any code: Text {
      shape.describes(code.bytes) and words_for(code, shape) == words.keys(said.words)
    }
  }

  claim every code: Text {
    if means_only(said, shape, code.bytes) and words_for(code, shape) == words.keys(said.words) {
      result
    }
  }

  readings = graph.build(said.phrases, said.terms.size, shape.without_filling())
  prove every code: Text {
    if unfilled(said, shape).can_mean(Code { bytes: code.bytes }.bytes) {
      graph.leads_to_end(readings.nodes, graph.root)
    }
  }

  if not readings.has_path() { return false }
  code = search.any_code(readings)
  proof meaning.meant_code_fits(unfilled(said, shape), code.bytes)
  words_for(code, shape) == words.keys(said.words)
}

fn words_for(code: Str, shape: Shape) -> List<Text> {
  words.keys(words.split(speech.say(speech.glyphs_of(code, shape))))
}

spec fn unfilled(said: Dictation, shape: Shape) -> Puzzle {
  Puzzle { phrases: said.phrases, term_count: said.terms.size, shape: shape.without_filling() }
}

// Whether the words mean this code and no other, if nothing is filled in.
spec fn means_only(said: Dictation, shape: Shape, code: [u8]) -> Bool {
  every other: Code {
    unfilled(said, shape).can_mean(other.bytes) == (other.bytes == code)
  }
}

// Whether there's just one chain of phrases through the terms, with one of these glyphs in each.
pub fn only_says(said: Dictation, glyphs: [Glyph]) -> Bool {
  claim result
    == (said.plausible.is_empty() and is_only_chain(said.phrases, 0, said.terms.size, glyphs))

  if not said.plausible.is_empty() { return false }
  var term: Size = 0
  for done, glyph in glyphs {
    invariant is_only_chain(said.phrases, 0, said.terms.size, glyphs)
      == is_only_chain(said.phrases, term, said.terms.size, glyphs[done..])

    next = said.phrases.first_where(phrase => phrase.from == term) else return false
    if not is_only_way_on(said.phrases, next, glyph) or next.to > said.terms.size { return false }
    term = next.to
  }

  term == said.terms.size
}

fn is_only_way_on(phrases: [Phrase], next: Phrase, glyph: Glyph) -> Bool {
  next.from < next.to
    and phrases.all(
      phrase => phrase.from != next.from or (phrase.to == next.to and phrase.glyphs == [glyph])
    )
}

pub spec fn is_only_chain(phrases: [Phrase], term: Int, end: Int, glyphs: [Glyph]) -> Bool {
  glyph = glyphs.first() else return term == end
  next = phrases.first_where(phrase => phrase.from == term) else return false
  term < next.to <= end
    and (every phrase in phrases {
      phrase.from != term or (phrase.to == next.to and phrase.glyphs == [glyph])
    })
    and is_only_chain(phrases, next.to, end, glyphs[1..])
}

pub proof fn spoken_code_means_itself(said: Dictation, shape: Shape, glyphs: [Glyph], code: [u8]) {
  require shape.describes(code), shape.are_clear(glyphs, code), not shape.fills_marks
  require said.plausible.is_empty(), is_only_chain(said.phrases, 0, said.terms.size, glyphs)
  claim meaning.puzzle_of(said, shape).has_answer()
  claim every other: Code {
    meaning.puzzle_of(said, shape).can_mean(other.bytes) == (other.bytes == code)
  }

  claim every other: Text {
    meaning.puzzle_of(said, shape).can_mean(other.bytes) == (other.bytes == code)
  }

  likely = Puzzle { phrases: said.phrases, term_count: said.terms.size, shape }
  prove every other: Code { likely.can_mean(other.bytes) == (other.bytes == code) } by {
    only_chain_means_code(likely, glyphs, code, other.bytes)
  }

  prove likely.can_mean(Code { bytes: code }.bytes)
}

pub proof fn spoken_code_has_one_meaning(
  said: Dictation,
  shape: Shape,
  glyphs: [Glyph],
  code: [u8],
) {
  require shape.describes(code), shape.are_clear(glyphs, code)
  require is_only_chain(said.phrases, 0, said.terms.size, glyphs)
  claim means_only(said, shape, code)

  prove every other: Code {
    unfilled(said, shape).can_mean(other.bytes) == (other.bytes == code)
  } by {
    only_chain_means_code(unfilled(said, shape), glyphs, code, other.bytes)
  }
}

proof fn only_chain_means_code(puzzle: Puzzle, glyphs: [Glyph], code: [u8], other: [u8]) {
  require puzzle.shape.describes(code),
    puzzle.shape.are_clear(glyphs, code),
    not puzzle.shape.fills_marks
  require is_only_chain(puzzle.phrases, 0, puzzle.term_count, glyphs)
  claim puzzle.can_mean(other) == (other == code)

  clear_glyphs_have_one_code(puzzle.shape, glyphs, code, other)
  prove every said: Spelling { puzzle.can_say(0, said.glyphs) == (said.glyphs == glyphs) } by {
    only_chain_is_said(puzzle, 0, glyphs, said.glyphs)
  }
}

proof fn only_chain_is_said(puzzle: Puzzle, term: Int, glyphs: [Glyph], other: [Glyph]) {
  require is_only_chain(puzzle.phrases, term, puzzle.term_count, glyphs)
  decreases glyphs.size
  claim puzzle.can_say(term, other) == (other == glyphs)

  if glyphs.is_empty() or other.is_empty() { return }
  next = puzzle.phrases.first_where(phrase => phrase.from == term) else return
  only_chain_is_said(puzzle, next.to, glyphs[1..], other[1..])
}
