// Settles a code over several turns of talk.

import ../spelled { NoFit, Options, Parsed }
import ./accounts
import ./candidates { Candidate }
import ./dictation { Dictation }
import ./differences
import ./graph { Graph }
import ./questions { Question }
import ./search
import ./shape { Shape }

pub type Conversation {
  shape: Shape,
  options: Options,
  // It spells the open codes, which may be far too many to list.
  open: Graph,
  said: Dictation,
}

// Opens all the codes that a transcript can mean. It fails just as `parse` does.
pub fn Conversation.new(
  transcript: Str,
  expected: Shape,
  options: Options = Options {},
) -> Conversation fails NoFit {
  var said = dictation.read(transcript, options.fillers, expected.takes_whole_words)
  open = graph.fit(edit said, expected)
  if not open.has_path() { fail spelled.why_stuck(said, open.terms_reached) }
  Conversation { shape: expected, options, open, said }
}

// Reports the open codes as `parse` does.
pub fn Conversation.open_codes(self) -> Parsed {
  codes =
    search.codes(@open, @options.max_candidates) else return :too_many(search.differences(@open))

  found = codes.map(code => candidates.from_path(code, search.path(@open, code), @said))
  for candidate in found {
    if not accounts.accounts_for(candidate, @said.words, @options.fillers) {
      panic("a path through the graph covers every word")
    }
  }

  if found.size == 1 { return :one(found[0]) }
  reported = differences.between(found.map(candidate => candidate.text))
  :several(found, reported)
}

// Asks about the first position where the open codes differ. Returns none if just one is open.
pub fn Conversation.question(self) -> Question? {
  found = search.differences(@open)
  first = try found.first()
  questions.about(first, search.any_code(@open)[..first.position], @shape)
}
