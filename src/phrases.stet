// A phrase is one way to read some neighboring terms, whatever the shape. A way to read the whole
// transcript is a chain of phrases, each starting where the one before it ends.

import ./fillers { Fillers }
import ./lists { indexes }
import ./modifiers
import ./numbers
import ./terms { Clue, Manner, Reading, Term, filler_ends }
import ./unsaid_marks { WrittenMarks }
import ./vocabulary { Case }

// A character as it was said. A letter is kept in lower case, and `case` is what was said of it.
// `barred` has the marks that can't be filled in between it and the next (see unsaid_marks.stet).
pub data Glyph { character: u8, case: Case? = none, barred: WrittenMarks = WrittenMarks {} }

pub data Phrase {
  // It covers the terms in from..to, and there's at least one.
  from: Size,
  to: Size,
  // There are none if the terms are skipped.
  glyphs: List<Glyph>,
  // How many of the last glyphs may be left out.
  spare: Size = 0,
  // The terms that spell the glyphs. Any others are a filler, or else a correction and what it
  // takes back.
  sources: List<Size>,
  // The words of a clue that's behind the glyphs too. Those that are noise are in no term.
  clue_words: List<Size> = [],
  is_filler: Bool = false,
  manner: Manner = :named,
  // The marks that were dropped from a written word.
  dropped: WrittenMarks = WrittenMarks {},
}

// The phrase that skips the terms in from..to.
pub fn skipping(from: Size, to: Size) -> Phrase { Phrase { from, to, glyphs: [], sources: [] } }

pub fn Phrase.is_skip(self) -> Bool { @glyphs.is_empty() }

// The 88 of "double seven, sorry, eight" has a correction inside it.
pub fn Phrase.is_unbroken(self) -> Bool { @is_filler or @sources.size == @to - @from }

// Returns the character that the glyph is when it has to be one of a set. A letter whose case
// wasn't said is in lower case if the set allows that.
pub fn Glyph.within(self, allowed: AsciiSet) -> u8? {
  // It's never another character, and a case that was said is never overruled.
  claim if result is some(heard) {
    allowed.has(heard)
      and heard.lower_ascii() == @character.lower_ascii()
      and not (@case == :upper and heard is 'a'..='z')
      and not (@case == :lower and heard != @character)
  }

  // With no case, either will do, and lower case comes first.
  claim if @case is none and allowed.has(@character) { result == @character }
  claim if @case is none and allowed.has(@character.upper_ascii()) { result is not none }

  capital = @character.upper_ascii()
  if @case != :upper and allowed.has(@character) { return @character }
  if @case != :lower and allowed.has(capital) { capital } else { none }
}

pub fn read(terms: [Term], keys: [Text]) -> List<Phrase> {
  plain = List.filled_by(terms.size, at => plain_phrases(terms, at, keys[terms[at].words[0]]))
  indexes(0, terms.size).flat_map(at => plain[at] + modifiers.starting_at(terms, at, plain, keys))
}

// The phrases that skip a filler which also has a meaning.
pub fn skipping_fillers(terms: [Term], keys: [Text], fillers: Fillers) -> List<Phrase> {
  indexes(0, terms.size).flat_map(from => {
    filler_ends(terms, from, keys, fillers)
      .map(to => Phrase { from, to, glyphs: [], sources: [], is_filler: true })
  })
}

// The phrases that start at a term, apart from those that start with a modifier. `key` is that of
// its first word.
fn plain_phrases(terms: [Term], at: Size, key: Str) -> List<Phrase> {
  var phrases = terms[at].readings.map(reading => read_as(reading, key, at, at + 1))
  if terms[at].may_take_next {
    for reading in terms[at].readings { phrases.push(read_as(reading, key, at, at + 2)) }
  }

  for clue in terms[at].possible_clues { phrases.extend(with_clue(terms, at, key, clue)) }

  for number in numbers.starting_at(terms, at) {
    if number.end > at + 1 { phrases.push(spelling("{number.value}", at, number.end)) }
  }

  // As in "three sevens".
  if terms[at].sense is :number(count)
      and count > 1
      and terms.get(at + 1)?.sense is some(:plural(singular)) {
    entry = vocabulary.find(singular) else panic("each plural's singular is in the vocabulary")
    for reading in entry.readings { phrases.push(spelling(reading.repeat(count), at, at + 2)) }
  }

  phrases
}

// There are none if the clue has become part of a longer term, as in "T for tree as in the number".
fn with_clue(terms: [Term], at: Size, key: Str, clue: Clue) -> List<Phrase> {
  end = clue.words[clue.words.size - 1] + 1
  to = at + (terms[at..].find_where(term => term.words[0] >= end) else (terms.size - at))
  if terms[to - 1].end() > end { return [] }
  clue.readings.map(reading => {
    Phrase { ..read_as(reading, key, at, to), clue_words: clue.words }
  })
}

// The phrase in which the terms in from..to give a reading of their first word, which has this key.
fn read_as(reading: Reading, key: Str, from: Size, to: Size) -> Phrase {
  var phrase = Phrase { ..spelling(reading.text, from, to), manner: reading.manner }
  if reading.manner == :written and reading.text.size < key.size {
    phrase.dropped = WrittenMarks.of(key)
    for at, barred in unsaid_marks.barred_between(key) { phrase.glyphs[at].barred = barred }
  }

  phrase
}

// The phrase in which all the terms in from..to spell a text.
fn spelling(text: Str, from: Size, to: Size) -> Phrase {
  glyphs = text.bytes.map(character => Glyph { character })
  Phrase { from, to, glyphs, sources: indexes(from, to) }
}
