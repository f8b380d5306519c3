// Checks that a candidate accounts for every word. It looks only at the candidate, the words, the
// fillers, the shape's fixed marks and the vocabulary, so it doesn't share the mistakes of the code
// that built the candidate.

import ./candidates { Candidate, Character, Role }
import ./fillers { Fillers }
import ./vocabulary { Sense }
import ./words { Word }

// `fixed_marks` has the only characters that may be without words.
pub fn accounts_for(
  candidate: Candidate,
  said: [Word],
  fillers: Fillers,
  fixed_marks: [u8] = [],
) -> Bool {
  if candidate.words != said or candidate.roles.size != said.size { return false }
  is_behind = words_behind_characters(candidate, fixed_marks) else return false

  roles = candidate.roles
  (every index, role in roles { is_behind[index] == (role == :spelling) })
    and not roles.any(role => role is :choosing | :replaced)
    and are_in_order(candidate.characters)
    and are_whole_phrases(roles, said, fillers)
    and are_corrections_in_place(roles)
    and is_case_remark_in_place(roles)
}

// The same, for a code that's open in a conversation. `turns` has the words of each turn.
pub fn accounts_for_turns(
  candidate: Candidate,
  turns: [List<Word>],
  fillers: Fillers,
  fixed_marks: [u8] = [],
) -> Bool {
  said = candidate.words
  if said.size != turns.sum(turn => turn.size) or candidate.roles.size != said.size { return false }
  is_behind = words_behind_characters(candidate, fixed_marks) else return false

  var start: Size = 0
  for turn, spoken in turns {
    end = start + spoken.size
    roles = candidate.roles[start..end]
    if said[start..end] != spoken.map(word => Word { ..word, turn })
        or (turn == 0 and roles.has(:choosing))
        or (turn == turns.size - 1 and roles.has(:replaced))
        or not are_whole_phrases(roles, spoken, fillers)
        or not lead_to_corrections(roles) {
      return false
    }

    start = end
  }

  (every index, role in candidate.roles { is_behind[index] == (role == :spelling) })
    and candidate.characters.all(character => {
      character.words.all(index => said[index].turn == said[character.words[0]].turn)
    })
}

// Says for each word whether it's behind a character. Returns none if the characters aren't those
// of the text, or one of them has no words and isn't a fixed mark.
fn words_behind_characters(candidate: Candidate, fixed_marks: [u8]) -> List<Bool>? {
  if candidate.characters.map(character => character.value) != candidate.text.char_list() {
    return none
  }

  var is_behind = List.filled(candidate.words.size, false)
  for character in candidate.characters {
    if character.words.is_empty() and not fixed_marks.any(mark => Char(mark) == character.value) {
      return none
    }

    for index in character.words {
      if index >= is_behind.size { return none }
      is_behind[index] = true
    }
  }

  is_behind
}

// Whether the characters follow the order of the words. Neighbors share all their words or none,
// even across a mark that was filled in.
fn are_in_order(characters: [Character]) -> Bool {
  var indexes = List<Size>(), last: [Size] = []
  for character in characters {
    if character.words.is_empty() or character.words == last { continue }
    last = character.words
    indexes.extend(last)
  }

  every at in 1..indexes.size { indexes[at - 1] < indexes[at] }
}

// Whether each run of words that's dropped as fillers, corrections or a remark on case is made of
// whole ones. The "I" of "I mean" isn't a correction by itself.
fn are_whole_phrases(roles: [Role], said: [Word], fillers: Fillers) -> Bool {
  var start: Size = 0
  for run in roles.chunks_by(role => role) {
    run_words = said[start..start + run.size]
    start += run.size
    is_whole = match run[0] {
      :spelling | :taken_back | :choosing | :replaced => true
      :filler => is_made_of(words.keys(run_words), (keys, at) => fillers.ends_from(keys, at))
      :correction => is_made_of(words.keys(run_words), correction_ends)
      :letter_case => sense_of(words.keys(run_words)) is some(:whole_case(_))
    }

    if not is_whole { return false }
  }

  true
}

// Whether the words can be cut into phrases. `ends_from` says where those that start at a word end.
fn is_made_of(keys: [Text], ends_from: fn([Text], Size) -> List<Size>) -> Bool {
  var can_cut = List.filled(keys.size + 1, false)
  can_cut[0] = true
  for at in 0..keys.size {
    if not can_cut[at] { continue }
    for end in ends_from(keys, at) { can_cut[end] = true }
  }

  can_cut[keys.size]
}

fn correction_ends(keys: [Text], at: Size) -> List<Size> {
  var ends = List<Size>()
  for end in at + 1..=min(at + vocabulary.longest_entry, keys.size) {
    if sense_of(keys[at..end]) is some(:correction | :restart) { ends.push(end) }
  }

  ends
}

fn sense_of(keys: [Text]) -> Sense? { vocabulary.find(keys.join(" "))?.sense }

// Whether the words that were taken back lead up to a correction, and each correction has something
// before it and after it.
fn are_corrections_in_place(roles: [Role]) -> Bool {
  dictated(roles).first() != :correction and lead_to_corrections(roles)
}

// The same, but a reply may begin with a correction.
fn lead_to_corrections(roles: [Role]) -> Bool {
  spoken = dictated(roles)
  roles.last() != :correction and every at, role in spoken {
    role != :taken_back or spoken.get(at + 1) is some(:taken_back | :correction)
  }
}

fn dictated(roles: [Role]) -> List<Role> {
  roles.filter(role => role is not :filler | :letter_case)
}

// Whether there's one remark on case at most, with nothing but fillers on one side of it.
fn is_case_remark_in_place(roles: [Role]) -> Bool {
  start = roles.find(:letter_case) else return true
  end = start + roles.count(role => role == :letter_case)
  roles[start..end].all(role => role == :letter_case)
    and (roles[..start].all(role => role == :filler) or roles[end..].all(role => role == :filler))
}
