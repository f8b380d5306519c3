// The rule that a place stands: once a reply has named a place, as in "the last digit is", only
// "start again" takes it back. A "sorry" or an "actually" could otherwise take back the place, and
// leave words that seem to be about some other position.
//
// There's a function here for each way that a reply is read:
// - It's no answer, and no correction with "not", if a place `is_in` it.
// - It's a correction at the place that it begins with, if that `lasts_through` the rest.
// - It's no repeat of a code that it only means if the place `is_taken_back`.

import ./changes { CorrectionByPlace }
import ./fillers { Fillers }
import ./places
import ./tellings { Telling }
import ./terms

// Whether the words name a place, and don't start again after it.
pub fn is_in(keys: [Text], fillers: Fillers) -> Bool {
  // Every place ends with "is". Most replies have none, so this only saves them the search.
  if not keys.has("is") { return false }
  places.is_among(keys[(terms.last_restart(keys) else 0)..], fillers)
}

// Whether the words after a place are about that place. The new character may be for a second one,
// as in "the first letter is, sorry, the last digit is actually zero".
pub fn lasts_through(rest: [Text], fillers: Fillers) -> Bool {
  terms.last_restart(rest) is none and not is_in(rest, fillers)
}

// Whether a reply, read as a repeat of this code, takes back the place of one of its corrections.
pub fn is_taken_back(corrections: [CorrectionByPlace], repeat: Telling, code: Str) -> Bool {
  corrections.any(correction => {
    correction.target is :at(_)
      and correction.roles.find(:choosing) is some(word)
      and repeat.candidate(code).roles[word] == :taken_back
  })
}
