// Joins a letter and its clue, as in "B as in boy" or "B for Bob", into one term.

import ./fillers { Fillers }
import ./terms { Clue, Interruption, Reading, Term }

// Noise may come between the three parts, or may turn out to be one of them, as in "B like boy" or
// "O as in okay". `keys` has the key of each of the transcript's words.
pub fn join(terms: [Term], keys: [Text], fillers: Fillers) -> List<Term> {
  var joined = List<Term>()
  for at, term in terms {
    if joined.last_items(2) is [head, link]
        and after_filler(head, link, term, keys) is some(whole) {
      joined.truncate(joined.size - 2)
      joined.extend([whole, term])
    } else if joined.last_items(2) is [head, link]
        and readings_of(head, link, term, keys) is some(readings) {
      // The "two as in the number" of "forty two as in the number" is still a number.
      is_number = head.sense is :number(_) and readings == head.readings[..1]
      whole = Term {
        words: head.words + link.words + term.words,
        readings,
        sense: if is_number { head.sense } else { :with_clue },
        may_take_next: may_take_next(head, term, terms[at + 1..], readings, keys),
        interruption: as_interruption(term),
      }

      joined.truncate(joined.size - 2)
      joined.push(whole)
    } else {
      if joined.last_items(2) is [head, link]
          and possible_clue(head, link, term, keys, fillers) is some(clue) {
        joined[joined.size - 2].possible_clues.push(clue)
      }

      if term.is_noise and not is_link(term, keys) { continue }
      if joined.last() is some(unused) and unused.is_noise { _ = joined.pop() }
      joined.push(term)
    }
  }

  joined
}

// The "tree" of "T for tree" may be the clue or a 3.
fn possible_clue(head: Term, link: Term, clue: Term, keys: [Text], fillers: Fillers) -> Clue? {
  if link.sense == :as_in or link.words.size > 1 or not is_link(link, keys) { return none }
  if head.is_noise or not is_bare(head) or not may_be_clue(clue, keys, fillers) { return none }
  readings = head.readings.filter(reading => reading.text.bytes.last() == initial(clue, keys))
  if readings.is_empty() { return none }
  Clue { words: link.words + clue.words, readings }
}

// An instruction is no clue, or "D, like, double seven" would be just D7. Nor are characters, as in
// "B for B" or "B for B12".
fn may_be_clue(term: Term, keys: [Text], fillers: Fillers) -> Bool {
  key = keys[term.words[0]]
  if not key[0].is_letter() or term.sense is :whole_case(_) { return false }
  if fillers.ends_from(keys, term.words[0]).has(term.end()) { return true }
  spells = not term.readings.is_empty() or term.sense is :scale(_) | :plural(_)
  spells and key.size > 1 and not key.bytes.any(c => c.is_digit())
}

// In "U for, um, uniform" the last word is a clue for certain, unless the filler was. Returns the
// letter joined to the filler, which may take the last word too.
fn after_filler(head: Term, link: Term, last: Term, keys: [Text]) -> Term? {
  filler = try head.possible_clues.first_where(clue => link.words.all(word => clue.words.has(word)))
  if link.sense == :as_in or readings_of(head, link, last, keys) != filler.readings { return none }
  Term {
    words: head.words + filler.words,
    readings: filler.readings,
    sense: :with_clue,
    may_take_next: true,
  }
}

// In "U as in, um, uniform", either word may be the clue, and in "oh as in the number zero" the
// last word may be part of it.
fn may_take_next(head: Term, clue: Term, later: [Term], readings: [Reading], keys: [Text]) -> Bool {
  if not clue.is_noise and of_kind(head, clue).is_empty() { return false }
  next = later.first_where(term => not term.is_noise) else return false
  if next.sense is :correction | :restart | :whole_case(_) { return false }
  if clue.is_noise { return agreeing(head, next, keys) == readings }
  readings.all(reading => next.readings.has(reading))
}

fn as_interruption(clue: Term) -> Interruption? {
  if clue.is_correction() { Interruption { words: clue.words, sense: clue.sense } } else { none }
}

fn is_link(term: Term, keys: [Text]) -> Bool {
  term.sense == :as_in or keys[term.words[0]] == "for" or keys[term.words[0]] == "like"
}

// Returns none if the three terms aren't a letter and its clue.
fn readings_of(head: Term, link: Term, clue: Term, keys: [Text]) -> List<Reading>? {
  if head.readings.is_empty() or head.is_noise or not is_link(link, keys) { return none }
  agreed = agreeing(head, clue, keys)
  if link.sense == :as_in {
    picked = of_kind(head, clue)
    if not picked.is_empty() { return picked }

    // "M as in number" may be an N, but "eight as in the letter" is no T.
    if clue.sense is :kind(_) and keys[clue.words[0]] == "the" { return none }
    if not agreed.is_empty() { return agreed }
    if clue.is_noise or clue.is_correction() { return none }
    return either(head.readings, initial(clue, keys))
  }

  // The other links have other meanings, as in "F for five" or "B for papa", so they're only
  // joined to a clue that agrees and can't be anything else.
  if is_bare(head) and is_plain_word(clue) and not agreed.is_empty() { agreed } else { none }
}

fn is_bare(head: Term) -> Bool { head.sense is not :alphabet_word | :with_clue }

// Whether the speaker may have been about to give a clue after these two terms.
pub fn may_begin(head: Term, link: Term, keys: [Text]) -> Bool {
  is_letter = head.readings.any(reading => {
    reading.manner != :whole_word and reading.text[reading.text.size - 1].is_letter()
  })

  link.sense == :as_in
    or (is_letter and is_bare(head) and (is_link(link, keys) or keys[link.words[0]] == "as"))
}

// The readings of a letter that its clue bears out. The second case is for "oh as in zero".
fn agreeing(head: Term, clue: Term, keys: [Text]) -> List<Reading> {
  head.readings.filter(reading => {
    reading.text.bytes.last() == initial(clue, keys) or clue.readings.has(reading)
  })
}

// The readings that a clue such as "the letter" or "the number" picks out.
fn of_kind(head: Term, clue: Term) -> List<Reading> {
  :kind(kind) = clue.sense else return []
  if clue.is_noise { return [] }
  head.readings.filter(reading => kind.has(reading.text[reading.text.size - 1]))
}

fn initial(term: Term, keys: [Text]) -> u8 { keys[term.words[0]][0] }

// If a letter and its clue disagree, either may be the one that's right. In "B as in Paul" the
// letter was probably misheard, and in "K as in cat" the speaker went by the sound.
fn either(said: [Reading], letter: u8) -> List<Reading> {
  var readings = copy said
  if not letter.is_letter() { return readings }
  for reading in said {
    text = "{reading.text[..reading.text.size - 1]}{Char(letter)}"
    readings.push_unique(Reading { ..reading, text })
  }

  readings
}

fn is_plain_word(term: Term) -> Bool {
  if term.is_noise { return false }
  term.sense == :alphabet_word or term.is_unknown()
}
