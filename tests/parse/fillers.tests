// Declared fillers, such as "um".

import spelled { BadFiller, Fillers, Options, Shape }
import ../helpers { all_codes, codes, outcome }

fn chatty() -> Options {
  more: List<Text> = ["okay", "like", "oh", "you know", "I see", "uh-huh", "it's", "-"]
  Options { fillers: Fillers.new(spelled.hesitations + more) }
}

fn heard(transcript: Str, pattern: Str) -> Text {
  outcome(transcript, Shape.new(pattern), chatty())
}

test "only declared fillers are skipped" {
  expect codes("um one", `\d`) == "(not understood: um)"
  expect heard("Um, it’s one, you know, two, uh-huh", `.+`) == "12"
  expect heard("one please", `\d`) == "(not understood: please)"
  expect heard("one know", `\d`) == "(not understood: know)"
  expect heard("um", `\d`) == "(too short)"
}

test "a filler can come in the middle of a phrase" {
  expect heard("double, um, seven, twenty, er, like, three", `\d{4}`) == "7723"
  expect heard("B, like, uh, as in, um, boy", `.+`) == "b"
  expect heard("B like, um, boy, like, dog", `.+`) == "bd"
}

test "a filler can be a clue" { expect heard("O as in okay, seven", `.+`) == "o7" }

test "a hesitation that starts with the letter needn't be its clue" {
  expect heard("U as in, um, uniform", `.+`) == "u uu"
  expect heard("capital U as in, um, uh, umbrella, seven", `.+`) == "U7"
  expect heard("A as in, ah, all caps", `.+`) == "A"
  expect heard("E for, er, one", `.+`) == "e1 e41"
  expect heard("U for, um, uniform", `.+`) == "u uu"
}

test "a filler that's a clue is behind its letter" {
  :one(only) =
    spelled.parse("O for, um, okay, um", Shape.new(`[A-Z]`), chatty()) else panic("one fits")
  expect only.roles == [:spelling, :spelling, :filler, :spelling, :filler]
  expect only.words_behind(0) == "O for okay"
}

test "a filler isn't joined to a letter over a link that has a clue of its own" {
  expect heard("U for, um, as in four, uniform", `.+`) == "u"
}

test "half a filler is no clue" { expect heard("Y as in, you know, yankee", `.+`) == "y" }

test "the shape decides about a filler that could be part of the code" {
  expect heard("oh one two", `\d{2}`) == "12"
  expect heard("oh one two", `\d+`) == "012 12"
  expect heard("I see one", `\w+`) == "1 ic1"
  expect heard("AH 1", `[A-Z]*\d`) == "1 AH1"
  expect heard("A - 1", `.+`) == "a-1 a1"
}

test "a longer filler doesn't hide the characters beside a shorter one" {
  options = Options { fillers: Fillers.new(["okay", "oh okay", "okay I see", "big"]) }
  shape = Shape.new(`[A-Za-z0-9]+`)
  expect outcome("one two oh, okay", Shape.new(`\d+`), options) == "12 120"
  expect outcome("one okay I see", shape, options) == "1 1ic"
  expect outcome("one I see", shape, options) == "1ic"
  expect outcome("big b", shape, options) == "B b"
}

table Said | words: Str {
  okay     | "okay"
  oh       | "oh"
  see      | "see"
  two      | "two"
  twenty   | "twenty"
  hundred  | "hundred"
  sevens   | "sevens"
  double   | "double"
  big      | "big"
}

type Utterance = List<Said> where it.size <= 6

fn codes_with(transcript: Str, fillers: [Text]) -> List<Text>? {
  options = Options { fillers: Fillers.new(fillers) catch _ { return none } }
  all_codes(transcript, Shape.new(`.*`), options)
}

test "declaring any stretch of what was said as a filler loses no code" (said: Utterance) {
  words = said.map(each => copy each.words)
  transcript = words.join(" ")
  before = codes_with(transcript, ["okay"]) else panic("okay can be a filler")
  for from in 0..words.size {
    for to in from + 1..=words.size {
      after = codes_with(transcript, ["okay", words[from..to].join(" ")]) else continue
      expect before.all(code => after.has(code))
    }
  }
}

test "a filler isn't a whole word" {
  expect outcome("um anna at, er, x dot com", Shape.email(), chatty()) == "anna@x.com"
}

test "each word has a role" {
  :one(only) =
    spelled.parse("oh, double um seven", Shape.new(`\d\d`), chatty()) else panic("one fits")
  expect only.roles == [:filler, :spelling, :filler, :spelling]
  expect only.words_behind(0) == "double seven"
}

test "words that the spoken form needs can't be fillers" {
  filler: Text = each("Seven", "as in", "dash one", "capital", "alpha", "a as in alpha", "", ",")
  expect Fillers.new(["um", filler]) fails BadFiller { .. }
  expect "{BadFiller { filler }}".starts_with("\"{filler}\" can't be a filler")
}
