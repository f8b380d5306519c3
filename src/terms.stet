// Groups a transcript's words into terms, such as "seven" or "question mark". There's only one way
// to do that, but a term may have several readings.

import ./clues
import ./literals
import ./vocabulary { Sense }
import ./whole_words
import ./words { Word }

// How words give characters: as "seven" does, as "AB123" does, or as "smith" does.
pub type Manner = named | written | whole_word

// Letters are in lower case, since a transcriber can't hear capitals.
pub data Reading { text: Text, manner: Manner }

pub data Term {
  // Indexes into the transcript's words, in order.
  words: List<Size>,
  readings: List<Reading> = [],
  sense: Sense = :plain,
  is_everyday: Bool = false,
}

pub fn read(words: [Word], takes_whole_words: Bool) -> List<Term> {
  keys = words.map(word => word.key())
  var terms = List<Term>(), at: Size = 0
  while at < keys.size {
    term = term_at(words, keys, at)
    at += term.words.size
    terms.push(term)
  }

  terms = clues.join(terms, keys)
  if takes_whole_words { whole_words.allow(edit terms, keys) }
  terms
}

fn term_at(words: [Word], keys: [Text], at: Size) -> Term {
  word = words[at]
  var term = known_term(keys, at)
    else return Term { words: [at], readings: literals.written(word), is_everyday: true }

  // A known word in capitals, such as "AT", may also be letters that were run together.
  if term.words.size == 1 and word.text.size > 1 and word.is_in_capitals() {
    term.readings.extend(literals.written(word))
  }

  term
}

// Returns the longest entry of the vocabulary that starts at a word.
fn known_term(keys: [Text], at: Size) -> Term? {
  for size in reverse 1..min(vocabulary.longest_entry, keys.size - at) + 1 {
    entry = vocabulary.find(keys[at..at + size].join(" ")) else continue
    readings = entry.readings.map(text => Reading { text, manner: :named })
    return Term {
      words: indexes(at, at + size),
      readings,
      sense: entry.sense,
      is_everyday: entry.is_everyday,
    }
  }

  none
}

pub fn indexes(from: Size, to: Size) -> List<Size> { List.filled_by(to - from, i => from + i) }
