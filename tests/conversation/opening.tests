// How a conversation starts.

import spelled { Conversation, Options, Shape }
import ../helpers { open, start }

test "a conversation opens every code that the transcript can mean" {
  expect open(start("K, oh, twenty three", `[A-Z0-9]{4,5}`)) == "K0203 K023 KO203 KO23"
  expect open(start("K L four five six seven eight", `[A-Z]{2}\d{5}`)) == "KL45678"
  expect open(start("oh ".repeat(40), `[A-Z0-9]{40}`)) == "(too many)"
}

test "it starts with just what `parse` gives, and fails as that does" {
  transcript = each("oh", "oh twenty three", "one two three, sorry, four five", "one banana", "")
  shape = Shape.new(each(`.*`, `\d{3}`, `[A-Z]`))
  options = Options { max_candidates: each(1, 1000) }
  parsed = spelled.parse(transcript, shape, options) catch expected {
    _ = Conversation.new(transcript, shape, options) catch e {
      expect e == expected
      return
    }

    panic("the conversation started")
  }

  expect Conversation.new(transcript, shape, options).open_codes() == parsed
}
