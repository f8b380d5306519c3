// Groups a transcript's words into terms, such as "seven" or "question mark". There's only one way
// to do that, but a term may have several readings.

import ./vocabulary { Sense }
import ./words { Word }

pub data Term {
  // Indexes into the transcript's words, in order.
  words: List<Size>,
  readings: List<Text> = [],
  sense: Sense = :plain,
}

pub fn read(words: [Word]) -> List<Term> {
  keys = words.map(word => word.key())
  var terms = List<Term>(), at: Size = 0
  while at < keys.size {
    term = longest_term(keys, at)
    at += term.words.size
    terms.push(term)
  }

  terms
}

// A word that isn't known makes a term with no readings.
fn longest_term(keys: [Text], at: Size) -> Term {
  for size in reverse 1..min(vocabulary.longest_entry, keys.size - at) + 1 {
    if vocabulary.find(keys[at..at + size].join(" ")) is some(entry) {
      return Term { words: indexes(at, at + size), readings: entry.readings, sense: entry.sense }
    }
  }

  Term { words: [at] }
}

pub fn indexes(from: Size, to: Size) -> List<Size> { List.filled_by(to - from, i => from + i) }
