import spelled { Fillers, Options, Shape, WrongShape }

fn spoken(code: Str, pattern: Str) -> Text { spelled.speak(code, Shape.new(pattern)) }

test spoken {
  "BO70-23", `[A-Z0-9-]+` => "B as in bravo, O as in oscar, seven, zero, dash, two, three"
  "aX", `[A-Za-z]+`       => "A as in alpha, capital X as in x-ray"
  "Aa", `[A-Z]+[a-z]+`    => "capital A as in alpha, lowercase A as in alpha"
  "", `\d*`               => ""
}

test "a code of another shape is refused" {
  expect spoken("AB", `\d+`) fails WrongShape {}
  expect spoken("é", `.+`) fails WrongShape {}
  expect "{WrongShape {}}" == "the code doesn't fit the expected shape"
}

fn reads_back(code: Str, shape: Shape) -> Bool {
  spelled.parse(spelled.speak(code, shape), shape) is :one(only) and only.text == code
}

test "every pair of characters reads back alone" {
  set_time_limit(120s)
  shape = Shape.new(`.*`, whole_words: each(false, true))
  for first in 32..127 {
    for second in 32..127 {
      expect reads_back("{Char(u8(first))}{Char(u8(second))}", shape)
    }
  }
}

type Printable = u8 where 32 <= it <= 126

const patterns: List<Text> = [`.*`, `[^a-z]*[^A-Z]*.*`, `[A-Z]*.*|[a-z]*.*`, `.{0,3}\d*.*`]

test "any code reads back alone" (characters: List<Printable>, whole_words: Bool) {
  code = characters.map(c => "{Char(c)}").join("")
  for pattern in patterns { expect reads_back(code, Shape.new(pattern, whole_words)) }
}

// Single letters, and phrases that overlap the spoken form, are the fillers that come closest to
// it.
test "no filler that can be declared changes how a code reads back" (characters: List<Printable>) {
  code = "AaI1" + characters.map(c => "{Char(c)}").join("")
  fillers =
    Fillers.new(["a", "i", "1", "-", "oh", "like", "as if", "a bit", "well one", "one moment"])
  shape = Shape.new(`.*`, whole_words: true)
  parsed = spelled.parse(spelled.speak(code, shape), shape, Options { fillers })
  expect parsed is :one(only) and only.text == code
}

test "an email address reads back alone" {
  expect reads_back(each("mike.o'hara+20@x-ray.co.uk", "Jo_0@A.NO"), Shape.email())
}

test "a very long code reads back alone" {
  expect reads_back("aB0-O".repeat(2000), Shape.new(`.*`, whole_words: true))
}
