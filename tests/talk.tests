// Helpers for the tests of conversations.

import spelled { Conversation, Fillers, Options, Shape }

pub fn start(transcript: Str, pattern: Str, fillers: [Text] = []) -> Conversation {
  Conversation.new(transcript, Shape.new(pattern), Options { fillers: Fillers.new(fillers) })
}

// The open codes, with spaces between them.
pub fn open(talk: Conversation) -> Text {
  match talk.open_codes() {
    :one(only) => only.text
    :several(candidates, _) => candidates.map(candidate => candidate.text).join(" ")
    :too_many(_) => "(too many)"
  }
}

// The open codes after a reply, or else why it fails.
pub fn after(talk: Conversation, reply: Str) -> Text {
  next = talk.reply(reply) catch e {
    return match e {
      :not_understood(word) => "(not understood: {word.text})"
      :leaves_no_code => "(no code)"
      :too_many_to_correct => "(refused)"
    }
  }

  open(next)
}

// Each word of the only open code, with its turn and its role.
pub fn roles(talk: Conversation) -> Text {
  :one(only) = talk.open_codes() else panic("several codes are open")
  List
    .filled_by(only.words.size, at => {
      "{only.words[at].turn}:{only.words[at].text}:{only.roles[at].name}"
    })
    .join(" ")
}

// The turn and the words behind each character of the only open code.
pub fn behind(talk: Conversation) -> List<Text> {
  :one(only) = talk.open_codes() else panic("several codes are open")
  List.filled_by(only.text.size, at => "{only.turn_behind(at)}:{only.words_behind(at)}")
}
