// In a code such as an email address, the speaker may say a whole word and not spell it.

import ./literals
import ./terms { Reading, Term }
import ./vocabulary

// With this many letters in a row, the speaker is spelling. Otherwise each word of "juliet oscar
// hotel november" would double the candidates.
const letters_in_a_spelling = 3

// Lets each everyday word stand for its own letters. `keys` has the key of each of the words.
pub fn allow(edit terms: List<Term>, keys: [Text]) {
  run_sizes = letter_run_sizes(terms)
  uses_alphabet = any at in 0..terms.size {
    terms[at].sense == :alphabet_word and run_sizes[at] > 1
  }

  for at, edit term in terms {
    text = term.words.map(word => keys[word]).join("")
    if not term.is_everyday or not literals.is_ordinary(text) { continue }
    if run_sizes[at] >= letters_in_a_spelling { continue }

    // The other alphabets are mostly names, and the "john" of "john dot smith" isn't a J.
    is_name = term.sense == :alphabet_word and not vocabulary.is_nato_word(text)
    if is_name and not uses_alphabet { term.readings.clear() }
    if not term.readings.any(reading => reading.text == text) {
      term.readings.push(Reading { text, manner: :whole_word })
    }
  }
}

// For each term that names a letter, how many such terms are in a row there. It's 0 for the others.
fn letter_run_sizes(terms: [Term]) -> List<Size> {
  var sizes = List<Size>()
  for run in terms.chunks_by(names_letter) {
    sizes.grow_by(run.size, if names_letter(run[0]) { run.size } else { 0 })
  }

  sizes
}

fn names_letter(term: Term) -> Bool {
  term.readings.any(reading => reading.manner == :named and reading.text[0].is_letter())
}
