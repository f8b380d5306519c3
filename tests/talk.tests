// Helpers for the tests of conversations.

import spelled { Conversation, Fillers, Options, Shape }

pub fn start(transcript: Str, pattern: Str, fillers: [Text] = []) -> Conversation {
  Conversation.new(transcript, Shape.new(pattern), Options { fillers: Fillers.new(fillers) })
}

// The open codes, with spaces between them.
pub fn open(talk: Conversation) -> Text {
  match talk.open_codes() {
    :one(only) => only.text
    :several(candidates, _) => candidates.map(candidate => candidate.text).join(" ")
    :too_many(_) => "(too many)"
  }
}
