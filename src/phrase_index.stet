// Looks up the phrases that spell something by where they start or end.

import ./phrases { Phrase }

// Each list has an item for each term, and one for the end of the transcript.
pub data PhraseIndex {
  starting_at: List<List<Phrase>>,
  ending_at: List<List<Phrase>>,
  // A generous count of the characters that are spelled from each term on.
  characters_from: List<Int>,
}

pub fn PhraseIndex.new(spellings: [Phrase], term_count: Size) -> PhraseIndex {
  var starting_at = List.filled(term_count + 1, List<Phrase>()), ending_at = copy starting_at
  for phrase in spellings {
    starting_at[phrase.from].push(phrase)
    ending_at[phrase.to].push(phrase)
  }

  var characters_from = List.filled(term_count + 1, 0)
  for at in reverse 0..term_count {
    characters_from[at] = characters_from[at + 1] + longest(starting_at[at])
  }

  PhraseIndex { starting_at, ending_at, characters_from }
}

// The most characters that any of the phrases has.
pub fn longest(phrases: [Phrase]) -> Int { phrases.map(phrase => phrase.glyphs.size).max() else 0 }
