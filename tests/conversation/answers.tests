// Replies that answer a question.

import spelled { Conversation, Shape, Word }
import ../helpers { after, open, roles, start }

test "an answer keeps the codes that agree with it" {
  talk = start("K, oh, twenty three", `[A-Z0-9]{4,5}`)
  expect after(talk, "oh") == "K0203 K023 KO203 KO23"
  expect after(talk, "the number") == "K0203 K023"
  expect after(talk, "seven") == "(no code)"
  expect after(talk, "nothing") == "(no code)"
  expect after(talk, "banana") == "(not understood: banana)"

  letter = talk.reply("the letter")
  expect open(letter) == "KO203 KO23"
  expect letter.question()?.position == 3
  expect letter.question()?.sentence
    == "After K as in kilo, O as in oscar, two, is it zero, or three?"
  expect after(letter, "three") == "KO23"
  expect letter.reply("three").question() is none

  // The old conversations are as they were.
  expect open(talk) == "K0203 K023 KO203 KO23" and open(letter) == "KO203 KO23"
}

test "an answer may have fillers and a correction" {
  talk = start("K, oh, twenty three", `[A-Z0-9]{4,5}`, ["um"])
  expect after(talk, "um, seven, sorry, zero") == "K0203 K023"
  expect after(talk, "um") == "(no code)"
  expect after(talk, "") == "(no code)"
}

test "answers settle an address" {
  talk = Conversation.new("mary king at gmail dot com", Shape.email())
  expect open(talk) == "maryk@gmail.com maryking@gmail.com mk@gmail.com mking@gmail.com"
  expect after(talk, "king") == "mk@gmail.com mking@gmail.com"

  next = talk.reply("A as in apple")
  expect open(next) == "maryk@gmail.com maryking@gmail.com"
  expect next.question()?.position == 5
  expect after(next, "india") == "maryking@gmail.com"
}

test "\"nothing\" keeps the code that ends there, even if it's a declared filler" {
  expect open(start("F for five", `[A-Z0-9]+`)) == "F F45"
  expect after(start("F for five", `[A-Z0-9]+`), "nothing") == "F"
  expect after(start("F for five", `[A-Z0-9]+`, ["nothing"]), "nothing") == "F"
}

test "a letter with no case said keeps both cases" {
  talk = start("capital a, sorry, b", `[A-Za-z]`)
  expect open(talk) == "B b"
  expect after(talk, "bravo") == "B b"
  expect after(talk, "capital") == "B"
  expect after(talk, "lowercase") == "b"
  expect after(talk, "lowercase b") == "b"
}

test "answers settle a code among too many to list" {
  var talk = start("oh ".repeat(40), `[A-Z0-9]{40}`)
  for position in 0..40 {
    expect talk.question()?.position == position
    talk = talk.reply("zero")
  }

  expect open(talk) == "0".repeat(40)
}

test "an answer's words are accounted for, and the characters keep theirs" {
  talk = start("K oh", `[A-Z0-9]+`, ["um"]).reply("um, seven, sorry, the letter")
  expect roles(talk)
    == "0:K:spelling 0:oh:spelling 1:um:filler 1:seven:taken_back "
      + "1:sorry:correction 1:the:choosing 1:letter:choosing"
  expect talk.open_codes() is :one(only)
    and only.words_behind(1) == "oh"
    and only.turn_behind(1) == 0
}

test "a word that isn't understood comes with its turn and its place in the reply" {
  talk = start("oh oh", `[A-Z0-9]+`).reply("zero")
  expect talk.reply("the letter banana") fails :not_understood(Word {
    text: "banana",
    start: 11,
    turn: 2,
  })
}

test "an answer may rule another choice out" {
  talk = start("one two three, sorry, four five", `\d{3,4}`)
  expect open(talk) == "1245 145"
  expect after(talk, "two, not four") == "1245"
  expect after(talk, "four, not two") == "145"
  expect after(talk, "the number, not two") == "145"
  expect after(talk, "no, two, not four") == "1245"
  expect after(talk, "two, not two") == "(no code)"
  expect after(talk, "two, not banana") == "(not understood: banana)"
  expect after(talk, "no, banana, not two") == "(not understood: banana)"
  expect after(talk, "two, not") == "(not understood: not)"
  expect after(talk, "not four") == "(not understood: not)"
  expect after(talk, "no, two") == "(not understood: no)"
}

// The choices are B, P, b and p.
fn after_not(reply: Str) -> Text {
  after(start("capital a, sorry, B as in Paul", `[A-Za-z]`), reply)
}

test after_not {
  "B as in Paul, not B"            => "P p"
  "B, not B as in Paul"            => "B b"
  "bravo, not capital"             => "b"
  "capital B, not B"               => "B"
  "capital, not P"                 => "B"
  "the letter, not lowercase P"    => "B P b"
  "the letter, not B, sorry, P"    => "B b"
  "P, not B, start again, capital" => "B P"
}

test "\"oh\" on either side of \"not\" is the choice that's left for it" {
  talk = start("K oh", `[A-Z0-9]+`)
  expect after(talk, "oh, not zero") == "KO"
  expect after(talk, "zero, not oh") == "K0"
  expect after(talk, "oh, not the letter") == "K0"
  expect after(talk, "oh, not oh") == "K0 KO"
}

test "\"not\" may also be a clue or a filler" {
  expect after(start("N as in Mary", `[A-Z]`), "N as in not, not M") == "N"
  expect after(start("N as in Mary", `[A-Z]`), "M, not N as in not") == "M"
  expect after(start("F for five", `[A-Z0-9]+`, ["not"]), "nothing, not four") == "F"
}

test "the words of an answer with \"not\" are accounted for" {
  expect roles(start("oh", `[A-Z0-9]`, ["um"]).reply("um, oh no, zero, um, not oscar"))
    == "0:oh:spelling 1:um:filler 1:oh:taken_back 1:no:correction 1:zero:choosing 1:um:filler "
      + "1:not:choosing 1:oscar:choosing"
}
