// Remembers what was said in each turn of a conversation, so that an open code can be traced to its
// words.

import ./candidates { Candidate, Character, Role, as_choosing }
import ./changes { CorrectionByPlace, Revision }
import ./lists { indexes }
import ./replies { Answer }
import ./shape { Shape }
import ./tellings { Telling }
import ./words { Word }

// What a reply did to the open codes.
pub type Effect =
  | answered(Size, List<Answer>)
  | repeated(Telling)
  // The telling is for any codes that the reply repeats as well.
  | corrected(List<CorrectionByPlace>, List<Revision>, Telling)

pub data Turn { words: List<Word>, effect: Effect }

// The roles of a turn's words in one code, and the position that it changed.
data Part { roles: List<Role>, changed: Size? = none }

// The code has to be open after the last of the later turns.
pub fn candidate(code: Str, first: Telling, later: [Frozen<Turn>], shape: Shape) -> Candidate {
  claim result.text == code

  var earlier = copy code, parts = List<Part>()
  for turn in reverse later { parts.push(turn.undo(edit earlier, shape)) }
  parts.reverse()

  var found = Candidate { ..first.candidate(earlier), text: code }
  for index, part in parts {
    start = found.words.size
    found.words.extend(later[index].words.map(word => Word { ..word, turn: index + 1 }))
    found.roles.extend(part.roles)
    if part.changed is some(position) {
      behind = indexes(start, found.roles.size).filter(at => found.roles[at] == :spelling)
      found.replace(position, Character { value: Char(code[position]), words: behind })
    }
  }

  found
}

// Turns a code that was open after the turn into the one that it came from.
fn Turn.undo(self, edit code: Text, shape: Shape) -> Part {
  match @effect {
    :answered(position, answers) => {
      choice = code.get(position).map(character => Char(character))
      answer =
        answers.first_where(each => each.choice == choice) else panic("the answer kept this code")
      Part { roles: answer.roles }
    }
    :repeated(telling) => as_repeat(telling, code)
    :corrected(corrections, revisions, telling) => {
      origin = changes.origin(code, revisions, shape) else return as_repeat(telling, code)
      code = origin.code
      Part { roles: corrections[origin.change.correction].roles, changed: origin.change.position }
    }
  }
}

fn as_repeat(telling: Telling, code: Str) -> Part {
  Part { roles: as_choosing(telling.candidate(code).roles) }
}
