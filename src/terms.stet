// Groups a transcript's words into terms, such as "seven" or "question mark". There's only one way
// to do that, but a term may have several readings.

import ./clues
import ./corrections
import ./fillers { Fillers }
import ./lists { indexes }
import ./literals
import ./vocabulary { Sense }
import ./whole_words
import ./words { Word }

// How words give characters: as "seven" does, as "AB123" does, or as "smith" does.
pub type Manner = named | written | whole_word

// Letters are in lower case, since a transcriber can't hear capitals.
pub data Reading { text: Text, manner: Manner }

pub data Term {
  // Indexes into the transcript's words, in order.
  words: List<Size>,
  readings: List<Reading> = [],
  sense: Sense = :plain,
  is_everyday: Bool = false,
  // It may be a whole word, like the "king" of "j r king" or the "double" of "double click", but
  // isn't one in judging how many characters a correction takes back.
  is_seldom_word: Bool = false,
  // It's a filler that has no other meaning.
  is_noise: Bool = false,
  // It starts what's left of some fillers without their noise, and these are the words after them.
  rest_ends: List<Size> = [],
  // It has a clue, and the next term may be part of that clue.
  may_take_next: Bool = false,
  // It's a letter, and what follows it may or may not be its clue, as in "T for tree".
  possible_clues: List<Clue> = [],
  // It's a letter whose clue may be a correction instead, as in "S as in, sorry".
  interruption: Interruption? = none,
}

// The words of a clue and its link, of which some may be noise, and the readings that it bears out.
pub data Clue { words: List<Size>, readings: List<Reading> }

// The last words of a term, and what they do if they're a correction.
pub data Interruption { words: List<Size>, sense: Sense }

// The index of the word after the term.
pub fn Term.end(self) -> Size { @words[@words.size - 1] + 1 }

pub fn Term.is_correction(self) -> Bool { @sense is :correction | :restart }

// Whether it has no meaning of its own to the package.
pub fn Term.is_unknown(self) -> Bool { @sense == :plain and @readings.is_empty() }

// Noise is left out, so that it can come anywhere, as in "double, um, seven". `keys` has the key of
// each word.
pub fn read(words: [Word], keys: [Text], fillers: Fillers, takes_whole_words: Bool) -> List<Term> {
  var terms = List<Term>(), at: Size = 0
  while at < keys.size {
    term = term_at(words, keys, at, takes_whole_words)
    at += term.words.size
    terms.push(term)
  }

  terms = clues.join(with_noise_marked(terms, words, keys, fillers, terms.size), keys, fillers)
  terms.retain(term => not term.is_noise)
  terms = corrections.join(terms)
  if takes_whole_words { whole_words.allow(edit terms, keys) }
  terms
}

fn term_at(words: [Word], keys: [Text], at: Size, takes_whole_words: Bool) -> Term {
  word = words[at]
  var term = known_term(keys, at) else {
    // Only where "john" may be four letters may "john-paul" be eight.
    if not takes_whole_words and (literals.joins_name(word) or literals.joins_words(word)) {
      return Term { words: [at] }
    }

    return Term { words: [at], readings: literals.written(word), is_everyday: true }
  }

  // A known word in capitals, such as "AT", may also be letters that were run together.
  if term.words.size == 1 and word.text.size > 1 and word.is_in_capitals() {
    term.readings.extend(literals.written(word))
  }

  term
}

// Returns the longest entry of the vocabulary that starts at a word.
pub fn known_term(keys: [Text], at: Size) -> Term? {
  for size in reverse 1..min(vocabulary.longest_entry, keys.size - at) + 1 {
    entry = vocabulary.find(keys[at..at + size].join(" ")) else continue
    readings = entry.readings.map(text => Reading { text, manner: :named })
    return Term {
      words: indexes(at, at + size),
      readings,
      sense: entry.sense,
      is_everyday: entry.is_everyday,
    }
  }

  none
}

// The word that begins the last "start again".
pub fn last_restart(keys: [Text]) -> Size? {
  indexes(0, keys.size).find_last_where(at => known_term(keys, at)?.sense == :restart)
}

// For each filler that's made of whole terms and starts at a term, returns the term after it.
pub fn filler_ends(terms: [Term], from: Size, keys: [Text], fillers: Fillers) -> List<Size> {
  (fillers.ends_from(keys, terms[from].words[0]) + terms[from].rest_ends).filter_map(end => {
    last = try terms[from..].find_where(term => term.end() >= end)
    if terms[from + last].end() == end { Size(from + last + 1) } else { none }
  })
}

// A filler whose terms could all be part of the code, such as "oh" or "I see", isn't noise. The
// shape decides whether to skip it. Noise of several terms is left out here, since a clue that used
// the "you" of "you know" would drop a word that's no filler by itself. Fillers of more than
// `longest` terms are ignored.
fn with_noise_marked(
  terms: [Term],
  words: [Word],
  keys: [Text],
  fillers: Fillers,
  longest: Int,
) -> List<Term> {
  var marked = List<Term>(), from: Size = 0
  while from < terms.size {
    ends = filler_ends(terms, from, keys, fillers).filter(to => to - from <= longest)
    if ends.max() is some(to) and not terms[from..to].all(term => has_meaning(term, words)) {
      if to == from + 1 {
        marked.push(Term { ..terms[from], is_noise: true })
      } else {
        // allow(may-not-terminate): Each call looks for shorter fillers than the one before.
        inside = with_noise_marked(terms[from..to], words, keys, fillers, to - from - 1)
        marked.extend(meaningful_rest(inside, words))
      }

      from = to
    } else {
      marked.push(terms[from])
      from += 1
    }
  }

  marked
}

// If "okay" is a filler by itself, the "oh" of "oh okay" could be part of the code. Returns such
// terms of one filler, which may only be skipped together.
fn meaningful_rest(filler: [Term], words: [Word]) -> List<Term> {
  var rest = filler.filter(term => not term.is_noise)
  if rest.is_empty() or not rest.all(term => has_meaning(term, words)) { return [] }
  end = rest[rest.size - 1].end()
  rest[0].rest_ends.push(end)
  rest
}

// "AH" may be two letters, but "uh-huh" isn't five or six.
fn has_meaning(term: Term, words: [Word]) -> Bool {
  term.is_correction()
    or term.sense is :repeat(_) | :case(_) | :scale(_) | :plural(_)
    or term.readings.any(
      reading => reading.manner == :named or words[term.words[0]].is_in_capitals()
    )
}
