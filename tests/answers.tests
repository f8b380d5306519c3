import spelled { Conversation, Shape, Word }
import ./talk { after, open, roles, start }

test "an answer keeps the codes that agree with it" {
  talk = start("K, oh, twenty three", `[A-Z0-9]{4,5}`)
  expect after(talk, "oh") == "K0203 K023 KO203 KO23"
  expect after(talk, "the number") == "K0203 K023"
  expect after(talk, "seven") == "(no code)"
  expect after(talk, "nothing") == "(no code)"
  expect after(talk, "banana") == "(not understood: banana)"

  letter = talk.reply("the letter")
  expect open(letter) == "KO203 KO23"
  expect letter.question()?.position == 3
  expect letter.question()?.sentence
    == "After K as in kilo, O as in oscar, two, is it zero, or three?"
  expect after(letter, "three") == "KO23"
  expect letter.reply("three").question() is none

  // The old conversations are as they were.
  expect open(talk) == "K0203 K023 KO203 KO23" and open(letter) == "KO203 KO23"
}

test "an answer may have fillers and a correction" {
  talk = start("K, oh, twenty three", `[A-Z0-9]{4,5}`, ["um"])
  expect after(talk, "um, seven, sorry, zero") == "K0203 K023"
  expect after(talk, "um") == "(no code)"
  expect after(talk, "") == "(no code)"
}

test "answers settle an address" {
  talk = Conversation.new("mary king at gmail dot com", Shape.email())
  expect open(talk) == "maryk@gmail.com maryking@gmail.com mk@gmail.com mking@gmail.com"
  expect after(talk, "king") == "mk@gmail.com mking@gmail.com"

  next = talk.reply("A as in apple")
  expect open(next) == "maryk@gmail.com maryking@gmail.com"
  expect next.question()?.position == 5
  expect after(next, "india") == "maryking@gmail.com"
}

test "\"nothing\" keeps the code that ends there, even if it's a declared filler" {
  expect open(start("F for five", `[A-Z0-9]+`)) == "F F45"
  expect after(start("F for five", `[A-Z0-9]+`), "nothing") == "F"
  expect after(start("F for five", `[A-Z0-9]+`, ["nothing"]), "nothing") == "F"
}

test "a letter with no case said keeps both cases" {
  talk = start("capital a, sorry, b", `[A-Za-z]`)
  expect open(talk) == "B b"
  expect after(talk, "bravo") == "B b"
  expect after(talk, "capital") == "B"
  expect after(talk, "lowercase") == "b"
  expect after(talk, "lowercase b") == "b"
}

test "answers settle a code among too many to list" {
  var talk = start("oh ".repeat(40), `[A-Z0-9]{40}`)
  for position in 0..40 {
    expect talk.question()?.position == position
    talk = talk.reply("zero")
  }

  expect open(talk) == "0".repeat(40)
}

test "an answer's words are accounted for, and the characters keep theirs" {
  talk = start("K oh", `[A-Z0-9]+`, ["um"]).reply("um, seven, sorry, the letter")
  expect roles(talk)
    == "0:K:spelling 0:oh:spelling 1:um:filler 1:seven:taken_back "
      + "1:sorry:correction 1:the:choosing 1:letter:choosing"
  expect talk.open_codes() is :one(only)
    and only.words_behind(1) == "oh"
    and only.turn_behind(1) == 0
}

test "a word that isn't understood comes with its turn and its place in the reply" {
  talk = start("oh oh", `[A-Z0-9]+`).reply("zero")
  expect talk.reply("the letter banana") fails :not_understood(Word {
    text: "banana",
    start: 11,
    turn: 2,
  })
}
