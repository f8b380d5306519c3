// Joins a letter and its clue, as in "B as in boy" or "B for Bob", into one term.

import ./terms { Reading, Term }

// `keys` has the key of each of the transcript's words.
pub fn join(terms: [Term], keys: [Text]) -> List<Term> {
  var joined = List<Term>(), at: Size = 0
  while at < terms.size {
    if terms[at..] is [head, link, clue, ..]
        and readings_of(head, link, clue, keys) is some(readings) {
      joined.push(Term { words: head.words + link.words + clue.words, readings })
      at += 3
    } else {
      joined.push(terms[at])
      at += 1
    }
  }

  joined
}

// Returns none if the three terms aren't a letter and its clue.
fn readings_of(head: Term, link: Term, clue: Term, keys: [Text]) -> List<Reading>? {
  if head.readings.is_empty() { return none }
  initial = keys[clue.words[0]][0]
  agreed = head.readings.filter(reading => {
    // The second case is for "oh as in zero".
    reading.text.bytes.last() == initial or clue.readings.has(reading)
  })

  if link.sense == :as_in {
    return if agreed.is_empty() { either(head.readings, initial) } else { agreed }
  }

  // These two links have other meanings, as in "F for five" or "B for papa", so they need a clue
  // that agrees and can't be anything else.
  is_link = keys[link.words[0]] == "for" or keys[link.words[0]] == "like"
  if is_link and head.sense != :alphabet_word and is_plain_word(clue) and not agreed.is_empty() {
    return agreed
  }

  none
}

// If a letter and its clue disagree, either may be the one that's right. In "B as in Paul" the
// letter was probably misheard, and in "K as in cat" the speaker went by the sound.
fn either(said: [Reading], initial: u8) -> List<Reading> {
  var readings = copy said
  if not initial.is_letter() { return readings }
  for reading in said {
    text = "{reading.text[..reading.text.size - 1]}{Char(initial)}"
    readings.push_unique(Reading { ..reading, text })
  }

  readings
}

fn is_plain_word(term: Term) -> Bool {
  term.sense == :alphabet_word or (term.sense == :plain and term.readings.is_empty())
}
