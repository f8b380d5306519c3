// In a code such as an email address, the speaker may say a whole word and not spell it.

import ./literals
import ./terms { Reading, Term }
import ./vocabulary

// With this many letters in a row, the speaker is most likely spelling. Otherwise each word of
// "juliet oscar hotel november" would double the candidates.
const letters_in_a_spelling = 3

// A row that's no longer than this may still be initials and names, as in "j r king".
const letters_in_a_name = 4

// The names of letters that stand together around a term. Its size is 0 if the term isn't one.
data Row { size: Size = 0, may_be_name: Bool = false }

// Lets each everyday word stand for its own letters. `keys` has the key of each of the words.
pub fn allow(edit terms: List<Term>, keys: [Text]) {
  rows = letter_rows(terms, keys)
  uses_alphabet = any at in 0..terms.size {
    terms[at].sense == :alphabet_word and rows[at].size > 1
  }

  // As in "capital group" or "double click".
  for at in 1..terms.size {
    if terms[at - 1].sense is :case(_) | :repeat(_)
        and not terms[at - 1].is_everyday
        and terms[at].is_unknown() {
      terms[at - 1].is_seldom_word = true
    }
  }

  for at, edit term in terms {
    text = run_together(term, keys)
    if not (term.is_everyday or term.is_seldom_word) or not literals.is_ordinary(text) { continue }
    if rows[at].size >= letters_in_a_spelling {
      if term.sense != :alphabet_word or not rows[at].may_be_name { continue }
      term.is_seldom_word = true
    }

    // The other alphabets are mostly names, and the "john" of "john dot smith" isn't a J.
    is_name = term.sense == :alphabet_word and not vocabulary.is_nato_word(text)
    if is_name and not uses_alphabet { term.readings.clear() }
    if not term.readings.any(reading => reading.text == text) {
      term.readings.push(Reading { text, manner: :whole_word })
    }
  }
}

fn run_together(term: Term, keys: [Text]) -> Text { term.words.map(word => keys[word]).join("") }

fn letter_rows(terms: [Term], keys: [Text]) -> List<Row> {
  var rows = List<Row>()
  for run in terms.chunks_by(names_letter) {
    row = Row { size: run.size, may_be_name: may_be_name(run, keys) }
    rows.grow_by(run.size, if names_letter(run[0]) { row } else { Row {} })
  }

  rows
}

fn may_be_name(row: [Term], keys: [Text]) -> Bool {
  row.size <= letters_in_a_name and every at in letters_in_a_spelling..row.size + 1 {
    not row[at - letters_in_a_spelling..at].all(
      term => vocabulary.is_nato_spelling(run_together(term, keys))
    )
  }
}

fn names_letter(term: Term) -> Bool {
  term.readings.any(reading => reading.manner == :named and reading.text[0].is_letter())
}
