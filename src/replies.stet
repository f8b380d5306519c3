// Reads a reply as an answer to a question.

import ./candidates { Role }
import ./fillers { Fillers }
import ./picks
import ./words { Word }

// A choice that a reply picks, and the role of each of its words in doing so.
pub data Answer { choice: Char?, roles: List<Role> }

// `unknown` is the index of the word that wasn't understood, if the reply has no reading at all.
pub data Reply { answers: List<Answer>, unknown: Size? }

// `choices` are those of the question. There are none if there's no question.
pub fn read(said: [Word], fillers: Fillers, choices: [Char?]) -> Reply {
  heard = picks.read(said, fillers)
  answers = choices.filter_map(choice => {
    saying = try heard.sayings.first_where(each => each.pick.matches(choice))
    Answer { choice, roles: candidates.as_choosing(saying.roles) }
  })

  is_understood = not heard.sayings.is_empty() or heard.words_read == said.size
  Reply { answers, unknown: if is_understood { none } else { heard.words_read } }
}
