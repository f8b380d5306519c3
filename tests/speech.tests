// What `speak` says, and that it reads back as the same code.

import random
import spelled { Fillers, Options, Shape, WrongShape }
import ./forms { Form, Part }

fn spoken(code: Str, pattern: Str) -> Text { spelled.speak(code, Shape.new(pattern)) }

test spoken {
  "BO70-23", `[A-Z0-9-]+` => "B as in bravo, O as in oscar, seven, zero, dash, two, three"
  "aX", `[A-Za-z]+`       => "A as in alpha, capital X as in x-ray"
  "Aa", `[A-Z]+[a-z]+`    => "capital A as in alpha, lowercase A as in alpha"
  "", `\d*`               => ""
}

// A round trip wouldn't notice if two characters had each other's names.
test "every character is called by its own name" {
  expect spoken("abcdefghijklmnopqrstuvwxyz", `.+`)
      .split_text(", ")
      .map(said => said[8..])
      .join(" ")
    == "alpha bravo charlie delta echo foxtrot golf hotel india juliet kilo lima mike november oscar "
      + "papa quebec romeo sierra tango uniform victor whiskey x-ray yankee zulu"
  expect spoken("0123456789", `.+`) == "zero, one, two, three, four, five, six, seven, eight, nine"
  expect spoken(" !\"#$%&'()*+,-./", `.+`)
    == "space, exclamation mark, quotation mark, hash, dollar sign, percent sign, ampersand, "
      + "apostrophe, open parenthesis, close parenthesis, asterisk, plus, comma, dash, dot, slash"
  expect spoken(":;<=>?@[\\]^_`\{|}~", `.+`)
    == "colon, semicolon, less than sign, equals sign, greater than sign, question mark, at sign, "
      + "open square bracket, backslash, close square bracket, caret, underscore, backtick, "
      + "open brace, vertical bar, close brace, tilde"
}

test "a code of another shape is refused" {
  expect spoken("AB", `\d+`) fails WrongShape {}
  expect spoken("é", `.+`) fails WrongShape {}
  expect "{WrongShape {}}" == "the code doesn't fit the expected shape"
}

fn reads_back(code: Str, shape: Shape) -> Bool {
  spelled.parse(spelled.speak(code, shape), shape) is :one(only) and only.text == code
}

test "every pair of characters reads back alone" {
  set_time_limit(120s)
  shape = Shape.new(`.*`, whole_words: each(false, true))
  for first in 32..127 {
    for second in 32..127 {
      expect reads_back("{Char(u8(first))}{Char(u8(second))}", shape)
    }
  }
}

type Printable = u8 where 32 <= it <= 126

fn text_of(characters: [Printable]) -> Text { characters.map(c => "{Char(c)}").join("") }

const patterns: List<Text> = [
  `.*`,
  `[^a-z]*[^A-Z]*.*`,
  `[A-Z]*.*|[a-z]*.*`,
  `.{0,3}\d*.*`,
  `.*|.*-.*| .*`,
]

test "any code reads back alone" (characters: List<Printable>, whole_words: Bool) {
  code = text_of(characters)
  for pattern in patterns { expect reads_back(code, Shape.new(pattern, whole_words)) }
}

// Makes a code of a form, choosing each part's length and characters by the seed.
fn code_of(form: [Part], seed: u64) -> Text {
  var code = "", rng = random.new(seed)
  for part in form {
    members = List.filled_by(95, i => u8(32 + i)).filter(c => part.set.has(c))
    for _ in 0..part.least + rng.below((part.extra else 5) + 1) {
      code.push(members[rng.below(members.size)])
    }
  }

  code
}

test "a code of any shape reads back alone" (
  first: Form,
  second: Form,
  seed: u64,
  whole_words: Bool,
) {
  shape = forms.shape_of([first, second], whole_words)
  for form in [first, second] { expect reads_back(code_of(form, seed), shape) }
}

test "any email address reads back alone" (characters: List<Printable>) {
  name = text_of(characters.filter(c => c.is_letter() or c.is_digit() or "._%+'-".has(c)))
  host = text_of(characters.reversed().filter(c => c.is_letter() or c.is_digit() or ".-".has(c)))
  address = "a{name}z@b{host}y.Org".replace(".", ".x")
  expect reads_back(address, Shape.email())
}

// Single letters, and phrases that overlap the spoken form, are the fillers that come closest to
// it.
test "no filler that can be declared changes how a code reads back" (characters: List<Printable>) {
  code = "AaI1" + text_of(characters)
  fillers =
    Fillers.new(["a", "i", "1", "-", "oh", "like", "as if", "a bit", "well one", "one moment"])
  shape = Shape.new(`.*`, whole_words: true)
  parsed = spelled.parse(spelled.speak(code, shape), shape, Options { fillers })
  expect parsed is :one(only) and only.text == code
}

test "no stretch of a spoken form, declared as a filler, changes how it reads back" (
  characters: List<Printable>,
) {
  code = text_of(characters.first_items(4))
  shape = Shape.new(`[A-Z]?.*`, whole_words: true)
  said = spelled.speak(code, shape)
  words = said.words().list()
  for from in 0..words.size {
    for to in from + 1..=words.size {
      fillers = Fillers.new([words[from..to].join(" ")]) catch _ { continue }
      expect spelled.parse(said, shape, Options { fillers }) is :one(only) and only.text == code
    }
  }
}

test "an email address reads back alone" {
  expect reads_back(each("mike.o'hara+20@x-ray.co.uk", "Jo_0@A.NO"), Shape.email())
}

test "a very long code reads back alone" {
  expect reads_back("aB0-O".repeat(2000), Shape.new(`.*`, whole_words: true))
}
