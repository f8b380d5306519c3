// Checks that a candidate accounts for every word. It looks only at the candidate, the words and
// the fillers, so it doesn't share the mistakes of the code that built the candidate.

import ./candidates { Candidate }
import ./fillers { Fillers }
import ./vocabulary
import ./words { Word }

pub fn accounts_for(candidate: Candidate, said: [Word], fillers: Fillers) -> Bool {
  if candidate.words != said or candidate.roles.size != said.size { return false }
  is_behind = words_behind_characters(candidate) else return false
  keys = words.keys(said)
  is_declared = declared_words(keys, fillers)

  var correction_follows = false
  for index, role in reverse candidate.roles {
    is_justified = match role {
      :spelling => is_behind[index]
      :filler => is_declared[index]
      :letter_case => vocabulary.is_in_whole_case(keys[index])
      :correction => vocabulary.is_in_correction(keys[index])
      :taken_back => correction_follows
    }

    if not is_justified or (is_behind[index] and role != :spelling) { return false }
    if role == :correction { correction_follows = true }
    if role == :spelling { correction_follows = false }
  }

  true
}

// Says for each word whether it's behind a character. Returns none if the characters aren't those
// of the text, or one of them has no words.
fn words_behind_characters(candidate: Candidate) -> List<Bool>? {
  if candidate.characters.map(character => character.value) != candidate.text.char_list() {
    return none
  }

  var is_behind = List.filled(candidate.words.size, false)
  for character in candidate.characters {
    if character.words.is_empty() { return none }
    for index in character.words {
      if index >= is_behind.size { return none }
      is_behind[index] = true
    }
  }

  is_behind
}

// Says for each word whether it's part of a declared filler.
fn declared_words(keys: [Text], fillers: Fillers) -> List<Bool> {
  var is_declared = List.filled(keys.size, false)
  for start in 0..keys.size {
    for end in fillers.ends_from(keys, start) {
      for index in start..end { is_declared[index] = true }
    }
  }

  is_declared
}
