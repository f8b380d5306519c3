// Remembers what was said in each turn of a conversation, so that an open code can be traced to its
// words.

import ./candidates { Candidate, Role }
import ./dictation { Dictation }
import ./fillers { Fillers }
import ./graph { Graph }
import ./replies { Answer }
import ./search
import ./shape { Shape }
import ./words { Word }

// A saying of the whole code, and the graph of all that it can mean.
pub data Telling { said: Dictation, readings: Graph }

pub fn Telling.new(transcript: Str, shape: Shape, fillers: Fillers) -> Telling {
  var said = dictation.read(transcript, fillers, shape.takes_whole_words)
  readings = graph.fit(edit said, shape)
  Telling { said, readings }
}

// What a reply did to the open codes.
pub type Effect = answered(Size, List<Answer>) | repeated(Telling)

pub data Turn { words: List<Word>, effect: Effect }

// The code has to be open after the last of the later turns.
pub fn candidate(code: Str, first: Telling, later: [Frozen<Turn>]) -> Candidate {
  var found = first.candidate(code)
  for index, turn in later {
    found.words.extend(turn.words.map(word => Word { ..word, turn: index + 1 }))
    found.roles.extend(turn.roles(code))
  }

  found
}

fn Telling.candidate(self, code: Str) -> Candidate {
  candidates.from_path(code, search.path(@readings, code), @said)
}

fn Turn.roles(self, code: Str) -> List<Role> {
  match @effect {
    :answered(position, answers) => {
      choice = code.get(position).map(character => Char(character))
      answers.first_where(answer => answer.choice == choice)?.roles
        else panic("the answer kept this code")
    }
    :repeated(telling) => candidates.as_choosing(telling.candidate(code).roles)
  }
}
