// A code that fits the shape, along with the words that it came from.

import ./dictation { Dictation }
import ./graph { Edge }
import ./words { Word }

// `words` has indexes into the candidate's words, in order. Neighboring characters can share words,
// as those of "double seven" do. A fixed mark that was filled in has none.
pub data Character { value: Char, words: List<Size> }

// What a word does in a candidate.
pub type Role =
  | spelling  // It's behind at least one character.
  | filler
  | letter_case  // Such as "all caps", which is about the whole code.
  | correction   // Such as "sorry".
  | taken_back   // By the next correction.
  | choosing     // It's in a reply, and says which codes to keep or which character to change.
  | replaced     // All the characters that it spelled were changed by later replies.

pub data Candidate {
  text: Text,
  // One for each character of the text.
  characters: List<Character>,
  // Every word of the transcript, or of each turn of a conversation.
  words: List<Word>,
  // One for each word.
  roles: List<Role>,
}

// The words behind the character at a position, with spaces between them. It's empty for a mark
// that was filled in.
pub fn Candidate.words_behind(self, position: Size) -> Text {
  require position < @characters.size

  @characters[position].words.map(index => @words[index].text).join(" ")
}

// The turn of a conversation that the words behind a character are from. A mark that was filled in
// is from the first saying.
pub fn Candidate.turn_behind(self, position: Size) -> Size {
  require position < @characters.size

  if @characters[position].words.first() is some(word) { @words[word].turn } else { 0 }
}

// The old character's words still spell any others that they said, as "double seven" may.
internal fn Candidate.replace(edit self, position: Size, take character: Character) {
  old_words = replace(edit @characters[position], character).words
  if @characters.any(other => other.words == old_words) { return }
  for word in old_words { @roles[word] = :replaced }
}

// The roles of some words whose characters only serve to choose, and go in no code.
internal fn as_choosing(roles: [Role]) -> List<Role> {
  roles.map(role => if role == :spelling { Role.choosing } else { role })
}

// The path has to spell the code.
pub fn from_path(code: Str, path: [Edge], said: Dictation) -> Candidate {
  claim result.text == code

  // Apart from these, the words that are in no term are noise.
  var roles = List.filled(said.words.size, Role.filler)
  for word in said.case_words { roles[word] = :letter_case }

  var candidate = Candidate { text: code, characters: [], words: said.words, roles }
  for edges in path.chunks_by(edge => edge.phrase) {
    index = edges[0].phrase else {
      candidate.add_characters(edges, [])
      continue
    }

    phrase = said.phrases[index]
    if phrase.is_filler { continue }
    for at, term in said.terms[phrase.from..phrase.to] {
      // The first term is never the correction, even if it's a word such as "no".
      role: Role = if at > 0 and term.is_correction() { :correction } else { :taken_back }
      for word in term.words { candidate.roles[word] = role }
      if term.interruption is some(interruption) {
        for word in interruption.words { candidate.roles[word] = :correction }
      }
    }

    var behind = phrase.sources.flat_map(term => said.terms[term].words)
    for word in phrase.clue_words { behind.push_unique(word) }
    behind.sort()
    for word in behind { candidate.roles[word] = :spelling }
    candidate.add_characters(edges, behind)
  }

  candidate
}

fn Candidate.add_characters(edit self, edges: [Edge], behind: [Size]) {
  for character in edges.filter_map(edge => edge.character) {
    @characters.push(Character { value: Char(character), words: behind })
  }
}
