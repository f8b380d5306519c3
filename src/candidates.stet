// A code that fits the shape, along with the words that it came from.

import ./graph { Edge }
import ./phrases { Phrase }
import ./terms { Term }
import ./words { Word }

// `words` has indexes into the candidate's words, in order. Neighboring characters can share words,
// as those of "double seven" do.
pub data Character { value: Char, words: List<Size> }

// What a word does in a candidate.
pub type Role =
  | spelling  // It's behind at least one character.
  | filler

pub data Candidate {
  text: Text,
  // One for each character of the text.
  characters: List<Character>,
  // Every word of the transcript.
  words: List<Word>,
  // One for each word.
  roles: List<Role>,
}

// The words behind the character at a position, with spaces between them.
pub fn Candidate.words_behind(self, position: Size) -> Text {
  require position < @characters.size

  @characters[position].words.map(index => @words[index].text).join(" ")
}

pub fn from_path(path: [Edge], phrases: [Phrase], terms: [Term], words: [Word]) -> Candidate {
  roles = List.filled(words.size, Role.filler)
  var candidate = Candidate { text: "", characters: [], words: copy words, roles }
  for edge in path {
    phrase = phrases[edge.phrase else continue]
    if edge.character is some(character) {
      behind = phrase.sources.flat_map(term => terms[term].words)
      for word in behind { candidate.roles[word] = :spelling }
      candidate.text.push(character)
      candidate.characters.push(Character { value: Char(character), words: behind })
    }
  }

  candidate
}
