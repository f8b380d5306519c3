// Everything that can be said about a transcript before it's fitted to a shape.

import ./fillers { Fillers }
import ./phrases { Phrase }
import ./shape { Shape, marks_to_fill }
import ./take_backs
import ./terms { Term }
import ./vocabulary { Case }
import ./words { Word }

pub data Dictation {
  words: List<Word>,
  terms: List<Term>,
  phrases: List<Phrase>,
  // Phrases to add in any case. They're kept apart so that they never displace the unlikely ones,
  // which could leave one wrong code.
  plausible: List<Phrase>,
  // Phrases to add if nothing fits with just `phrases`.
  unlikely: List<Phrase>,
  // The words that give the case of the whole code. They're in no term.
  case_words: List<Size>,
}

// A remark such as "all caps".
data WholeCase { case: Case, words: List<Size> }

// Reads some words as a whole code of a shape.
pub fn read(take said: List<Word>, shape: Shape, fillers: Fillers) -> Dictation {
  of_words(said, fillers, shape.takes_whole_words, marks_to_fill(shape))
}

// Reads some words that needn't have a shape. `fixed_marks` has the marks that may be filled in.
pub fn of_words(
  take said: List<Word>,
  fillers: Fillers,
  takes_whole_words: Bool,
  fixed_marks: [u8],
) -> Dictation {
  claim result.words == old said

  keys = words.keys(said)
  var all_terms = terms.read(said, keys, fillers, takes_whole_words)
  whole_case = remove_whole_case(edit all_terms)

  var spellings = phrases.read(all_terms, keys)
  for edit phrase in spellings {
    for edit glyph in phrase.glyphs { glyph.case = glyph.case else whole_case?.case }
  }

  skips = phrases.skipping_fillers(all_terms, keys, fillers)
  taken_back = take_backs.read(all_terms, spellings, skips, keys, fixed_marks)
  Dictation {
    words: said,
    terms: all_terms,
    phrases: spellings + skips + taken_back.likely,
    plausible: taken_back.plausible,
    unlikely: taken_back.unlikely,
    case_words: whole_case?.words else [],
  }
}

// How many words come before a term. If there's no such term, that's all of them.
pub fn Dictation.words_before(self, term: Size) -> Size {
  if term < @terms.size { @terms[term].words[0] } else { @words.size }
}

// The remark has to come first or last. Elsewhere it's unclear which letters it's about.
fn remove_whole_case(edit all_terms: List<Term>) -> WholeCase? {
  if all_terms.is_empty() { return none }
  for at in [0, all_terms.size - 1] {
    if all_terms[at].sense is :whole_case(case) {
      return WholeCase { case, words: all_terms.remove(at).words }
    }
  }

  none
}
