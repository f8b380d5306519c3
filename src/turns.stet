// Remembers what was said in each turn of a conversation, so that an open code can be traced to its
// words.

import ./candidates { Candidate, Character, Role, as_choosing }
import ./changes { Correction, Revision }
import ./dictation { Dictation }
import ./fillers { Fillers }
import ./graph { Graph, is_trim, root, spells }
import ./lists { indexes }
import ./meaning { Code }
import ./read_back
import ./replies { Answer }
import ./search
import ./shape { Shape, marks_to_fill }
import ./words { Word }

// A saying of the whole code, and the graph of all that it can mean.
pub data Telling { said: Dictation, readings: Graph }

pub fn Telling.new(transcript: Str, shape: Shape, fillers: Fillers) -> Telling {
  spec heard = dictation.read(transcript, fillers, shape.takes_whole_words, marks_to_fill(shape))
  spec puzzle = meaning.puzzle_of(heard, read_back.shape_for(heard, shape))
  claim is_trim(result.readings.nodes)
  claim every code: Code {
    spells(result.readings.nodes, root, code.bytes) == puzzle.can_mean(code.bytes)
  }

  var said = dictation.read(transcript, fillers, shape.takes_whole_words, marks_to_fill(shape))
  heard_as = read_back.shape_for(said, shape)
  readings = graph.fit(edit said, heard_as)
  Telling { said, readings }
}

// What a reply did to the open codes.
pub type Effect =
  | answered(Size, List<Answer>)
  | repeated(Telling)
  // The telling is for any codes that the reply repeats as well.
  | corrected(List<Correction>, List<Revision>, Telling)

pub data Turn { words: List<Word>, effect: Effect }

// The roles of a turn's words in one code, and the position that it changed.
data Part { roles: List<Role>, changed: Size? = none }

// The code has to be open after the last of the later turns.
pub fn candidate(code: Str, first: Telling, later: [Frozen<Turn>], shape: Shape) -> Candidate {
  claim result.text == code

  var earlier = copy code, parts = List<Part>()
  for turn in reverse later { parts.push(turn.undo(edit earlier, shape)) }
  parts.reverse()

  var found = Candidate { ..first.candidate(earlier), text: code }
  for index, part in parts {
    start = found.words.size
    found.words.extend(later[index].words.map(word => Word { ..word, turn: index + 1 }))
    found.roles.extend(part.roles)
    if part.changed is some(position) {
      behind = indexes(start, found.roles.size).filter(at => found.roles[at] == :spelling)
      found.replace(position, Character { value: Char(code[position]), words: behind })
    }
  }

  found
}

fn Telling.candidate(self, code: Str) -> Candidate {
  candidates.from_path(code, search.path(@readings, code), @said)
}

// Whether the telling only means this code of its own by taking back the place of a correction.
pub fn Telling.takes_back_place(self, code: Str, corrections: [Correction]) -> Bool {
  corrections.any(correction => {
    correction.target is :at(_)
      and correction.roles.find(:choosing) is some(word)
      and @candidate(code).roles[word] == :taken_back
  })
}

// Turns a code that was open after the turn into the one that it came from.
fn Turn.undo(self, edit code: Text, shape: Shape) -> Part {
  match @effect {
    :answered(position, answers) => {
      choice = code.get(position).map(character => Char(character))
      answer =
        answers.first_where(each => each.choice == choice) else panic("the answer kept this code")
      Part { roles: answer.roles }
    }
    :repeated(telling) => telling.as_repeat(code)
    :corrected(corrections, revisions, telling) => {
      origin = changes.origin(code, revisions, shape) else return telling.as_repeat(code)
      code = origin.code
      Part { roles: corrections[origin.change.correction].roles, changed: origin.change.position }
    }
  }
}

fn Telling.as_repeat(self, code: Str) -> Part {
  Part { roles: as_choosing(@candidate(code).roles) }
}
