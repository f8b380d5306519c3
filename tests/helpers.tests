// Helpers that turn the package's answers into something short to compare.

import spelled { Candidate, Conversation, Fillers, Options, Parsed, Shape }

// Returns none if there are too many to list.
pub fn candidates_in(parsed: Parsed) -> List<Candidate>? {
  match parsed {
    :one(only) => [only]
    :several(all, _) => all
    :too_many(_) => none
  }
}

fn summary(parsed: Parsed) -> Text {
  all = candidates_in(parsed) else return "(too many)"
  all.map(candidate => candidate.text).join(" ")
}

// The codes that a transcript may mean, with spaces between them, or else why there are none.
pub fn codes(transcript: Str, pattern: Str) -> Text {
  outcome(transcript, Shape.new(pattern) catch e { panic("{e}") })
}

pub fn addresses(transcript: Str) -> Text { outcome(transcript, Shape.email()) }

pub fn outcome(transcript: Str, shape: Shape, options: Options = Options {}) -> Text {
  found = spelled.parse(transcript, shape, options) catch e {
    return match e {
      :not_understood(word) => "(not understood: {word.text})"
      :does_not_fit(word) => "(doesn't fit: {word.text})"
      :too_short => "(too short)"
    }
  }

  summary(found)
}

// The codes that a transcript may mean, which are none if nothing fits.
pub fn all_codes(transcript: Str, shape: Shape, options: Options = Options {}) -> List<Text> {
  found = spelled.parse(transcript, shape, options) catch _ { return [] }
  all = candidates_in(found) else panic("a few phrases don't have a thousand readings")
  all.map(candidate => candidate.text)
}

// Whether a code is among those that a transcript may mean.
pub fn offers(
  code: Str,
  transcript: Str,
  pattern: Str,
  whole_words: Bool = false,
  fillers: [Text] = [],
) -> Bool {
  options = Options { fillers: Fillers.new(fillers) }
  all_codes(transcript, Shape.new(pattern, whole_words), options).has(code)
}

// The words behind each character of the only candidate.
pub fn sources(transcript: Str, pattern: Str) -> List<Text> {
  :one(only) = spelled.parse(transcript, Shape.new(pattern)) else panic("several candidates")
  List.filled_by(only.text.size, position => only.words_behind(position))
}

pub fn start(transcript: Str, pattern: Str, fillers: [Text] = []) -> Conversation {
  Conversation.new(transcript, Shape.new(pattern), Options { fillers: Fillers.new(fillers) })
}

// The open codes, with spaces between them.
pub fn open(talk: Conversation) -> Text { summary(talk.open_codes()) }

// The open codes after a reply, or else why it fails.
pub fn after(talk: Conversation, reply: Str) -> Text {
  next = talk.reply(reply) catch e {
    return match e {
      :not_understood(word) => "(not understood: {word.text})"
      :leaves_no_code => "(no code)"
      :too_many_to_correct => "(refused)"
    }
  }

  open(next)
}

// Each word of the only open code, with its turn and its role.
pub fn roles(talk: Conversation) -> Text {
  :one(only) = talk.open_codes() else panic("several codes are open")
  List
    .filled_by(only.words.size, at => {
      "{only.words[at].turn}:{only.words[at].text}:{only.roles[at].name}"
    })
    .join(" ")
}

// The turn and the words behind each character of the only open code.
pub fn behind(talk: Conversation) -> List<Text> {
  :one(only) = talk.open_codes() else panic("several codes are open")
  List.filled_by(only.text.size, at => "{only.turn_behind(at)}:{only.words_behind(at)}")
}
