// Fixed marks that go unsaid in a conversation.

import spelled { Conversation, Difference, Options, Shape }
import ../helpers { after, behind, open, roles, start }

test "a question may be about a mark that was filled in" {
  talk = start("one two three", `\d{1,2}/\d{1,2}`)
  expect open(talk) == "1/23 12/3"
  expect talk.question()?.position == 1
  expect talk.question()?.sentence == "After one, is it slash, or two?"
  expect after(talk, "slash") == "1/23"
  expect after(talk, "two") == "12/3"
  expect behind(talk.reply("slash")) == ["0:one", "0:", "0:two", "0:three"]
}

test "a repeat may leave a mark out, and a place counts it" {
  talk = start("K, oh, four five", `[A-Z][A-Z0-9]-\d{2}`)
  expect open(talk) == "K0-45 KO-45"

  repeated = talk.reply("kilo zero four five")
  expect open(repeated) == "K0-45"

  corrected = repeated.reply("the fourth character is two")
  expect open(corrected) == "K0-25"
  expect behind(corrected) == ["0:K", "0:oh", "0:", "2:two", "0:five"]
  expect after(repeated, "the second digit is two") == "K0-25"
}

test "a repeat needn't say the same marks, and the characters keep their words" {
  pattern = `\d{1,2}/\d{1,2}`
  expect behind(start("one slash two three", pattern).reply("one two three"))[1] == "0:slash"
  expect after(start("one slash two three", pattern), "one two slash three") == "(no code)"

  talk = start("one two three", pattern).reply("twelve slash three")
  expect open(talk) == "12/3" and behind(talk)[2] == "0:"
  expect roles(talk)
    == "0:one:spelling 0:two:spelling 0:three:spelling 1:twelve:choosing 1:slash:choosing 1:three:choosing"
}

test "a repeat doesn't move a written mark" {
  talk = start("one two three", `\d{1,2}-\d{1,2}`)
  expect open(talk) == "1-23 12-3" and after(talk, "12-3") == "12-3"
}

test "a mark that was filled in can be corrected" {
  talk = start("twelve", `\d-\d|\d/+\d`)
  expect open(talk) == "1-2"
  for reply in ["the second character is slash", "slash, not dash"] {
    expect open(talk.reply(reply)) == "1/2"
    expect behind(talk.reply(reply)) == ["0:twelve", "1:slash", "0:twelve"]
  }
}

test "a place counts a filled-in mark, and stands after a correction" {
  talk = start("twelve thirty four", `\d{2}-\d{2}`)
  expect open(talk) == "12-34"

  corrected = talk.reply("the fourth character is, I mean, nine")
  expect open(corrected) == "12-94"
  expect behind(corrected)[2..4] == ["0:", "1:nine"]
  expect after(talk, "the last digit is actually nine, not four") == "(not understood: not)"
}

test "a mark that could go in too many places has to be settled before a correction" {
  shape = Shape.new(`\d{1,2}/\d{1,2}`)
  options = Options { max_candidates: 1 }
  differences: List<Difference> = [
    Difference { position: 1, choices: ['/', '2'], can_be_absent: false },
    Difference { position: 2, choices: ['/', '2'], can_be_absent: false },
  ]

  talk = Conversation.new("one two three", shape, options)
  expect spelled.parse("one two three", shape, options) == :too_many(differences)
  expect talk.open_codes() == :too_many(differences)
  expect after(talk, "the last digit is actually nine") == "(refused)"
  expect after(talk.reply("slash"), "the last digit is actually nine") == "1/29"
}

test "a correction changes one character, and fills nothing in" {
  expect after(start("one two", `\d\d|\d-\d`), "the last digit is five") == "15"
  expect after(start("one dash two three", `\d{1,3}-\d{1,3}`), "five, not dash") == "(no code)"

  // The 9 could only stay where it is if the dash moved on.
  expect after(start("one two", `\d+-\d`), "the second character is nine") == "(no code)"
}

test "a repeat in the package's own spoken form means that code alone" {
  talk = start("twelve thirty four", `\d{4}|\d{2}-\d{2}`)
  expect open(talk) == "12-34 1234"
  expect after(talk, "one, two, three, four") == "1234"
  expect after(talk, "1234") == "12-34 1234"
}
