// Reads a reply as an answer to a question.

import ./candidates { Role }
import ./fillers { Fillers }
import ./picks
import ./words { Word }

// A choice that a reply picks, and the role of each of its words in doing so.
pub data Answer { choice: Char?, roles: List<Role> }

// It's understood if it has the form of an answer, even one that picks no choice. If it isn't,
// `words_read` counts the words before the first that no reading gets past.
pub data Reply { answers: List<Answer>, is_understood: Bool, words_read: Size }

// `choices` are those of the question. There are none if there's no question.
pub fn read(said: [Word], fillers: Fillers, choices: [Char?]) -> Reply {
  heard = picks.read(said, fillers)
  answers = choices.filter_map(choice => {
    saying = try heard.sayings.first_where(each => each.pick.matches(choice))
    Answer { choice, roles: candidates.as_choosing(saying.roles) }
  })

  Reply { answers, is_understood: not heard.sayings.is_empty(), words_read: heard.words_read }
}
