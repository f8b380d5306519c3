// Fixed marks that go unsaid.

import spelled { Difference, Fillers, Options, Shape }
import ../helpers { addresses, all_codes, codes, outcome, sources }

test "a fixed mark may be said or left out, and has words only if it's said" {
  pattern = `[A-Z]\d{3}-\d{2}`
  unsaid = "B as in boy, double seven, oh, twenty three"
  said = "B as in boy, double seven, oh, dash, twenty three"
  expect codes(each(unsaid, said), pattern) == "B770-23"

  before: List<Text> = ["B as in boy", "double seven", "double seven", "oh"]
  expect sources(unsaid, pattern) == before + ["", "twenty three", "twenty three"]
  expect sources(said, pattern) == before + ["dash", "twenty three", "twenty three"]
}

test "a postcode gets its space" {
  postcode = Shape.new(`[A-Z]{1,2}\d[A-Z0-9]? \d[A-Z]{2}`)
  expect all_codes(each("S W one A one A A", "SW1A 1AA"), postcode) == ["SW1A 1AA"]
  expect all_codes("M one one A E", postcode) == ["M1 1AE"]
}

test "a mark is filled in inside a phrase too" {
  pattern = `\d{4}-\d{4}`
  expect codes(each("one two three forty five six seven eight", "12345678"), pattern) == "1234-5678"

  doubled = "one two three double four five six seven"
  expect codes(doubled, pattern) == "1234-4567"
  expect sources(doubled, pattern)[3..6] == ["double four", "", "double four"]
}

test "each mark is said or left out by itself, wherever it stands" {
  phone = `\d{3}-\d{3}-\d{4}`
  said = "five five five, dash, one two three four five six seven"
  expect codes(each(said, "(555) 123-4567"), phone) == "555-123-4567"
  expect sources(said, phone)[3..8] == ["dash", "one", "two", "three", ""]
  expect sources("(555) 123-4567", phone)[3..8]
    == ["", "123-4567", "123-4567", "123-4567", "123-4567"]

  expect codes("five five five one two three four", `\(\d{3}\) \d{4}`) == "(555) 1234"
  expect codes("one two", `\(\d{2}\)`) == "(12)"
  expect sources("one dash two", each(`\d--\d`, `\d-{2}\d`)) == ["one", "dash", "", "two"]
  expect sources("", `-`) == [""]
}

test "each place that a mark could go gives a code" {
  pattern = `\d{1,2}/\d{1,2}`
  expect codes("one two three", pattern) == "1/23 12/3"
  expect spelled.parse("one two three", Shape.new(pattern)) is :several(_, differences)
    and differences == [
      Difference { position: 1, choices: ['/', '2'], can_be_absent: false },
      Difference { position: 2, choices: ['/', '2'], can_be_absent: false },
    ]
  expect codes("one, slash, two three", pattern) == "1/23"
  expect codes("twelve", `\d-\d|\d-\d|\d/\d|\d\d`) == "1-2 1/2 12"
  expect outcome("jo", Shape.new(`[a-z]*\.[a-z]+`, whole_words: true)) == ".jo j.o"
}

test codes {
  "one, dash, two three four", `\d{2}-\d{2}`    => "(doesn't fit: dash)"
  "one two, dot, three four", `\d{2}-\d{2}`     => "(doesn't fit: dot)"
  "one two three", `\d{2}-\d{2}`                => "(too short)"
  "one two dash dash three four", `\d{2}-\d{2}` => "(doesn't fit: dash)"
  "12.34", `\d{2}-\d{2}`                        => "(doesn't fit: 12.34)"
  "one two banana", `\d{2}-\d{2}`               => "(not understood: banana)"

  "one two", `K\d{2}`                           => "(doesn't fit: one)"
  "one two", `\d{2}0`                           => "(too short)"
  "one two three four", `\d{2}[-/]\d{2}`        => "(doesn't fit: three)"
  "one two three four", `\d{2}-+\d{2}`          => "(doesn't fit: three)"
  "twelve thirty four", `\d{2}-?\d{2}`          => "1234"
  "twelve thirty four", `\d{2}-{0}\d{2}`        => "1234"
}

test "nothing is filled in under the email shape" {
  expect addresses(each("john at gmail com", "john gmail dot com")) == "(too short)"
}

test "a mark keeps its word even if that's a declared filler" {
  options = Options { fillers: Fillers.new(["hyphen"]) }
  expect spelled.parse("one hyphen two", Shape.new(`\d-\d`), options) is :one(only)
    and only.words_behind(1) == "hyphen"
}

test "a correction reaches past a mark that was left out" {
  expect codes("one two three, sorry, four five six", `\d{2}-\d{2}`) == "14-56"
  expect sources("one dot, sorry, two", `\d-\d`) == ["one", "", "two"]
  expect sources("1234, sorry, five", `\d{2}-\d{2}`) == ["1234", "1234", "", "1234", "five"]
}

test "a usual amount to take back that fits with a mark filled in rules out the unusual ones" {
  expect codes("one two three, sorry, 45", `\d{3}|\d{2}-\d{2}`) == "12-45"
  expect codes("one two three, sorry, 45", `\d-\d{2}`) == "1-45"
}

test "nothing is filled in to a spoken form, which has to read back alone" {
  shape = Shape.new(`\d{4}|\d{2}-\d{2}`)
  expect outcome(each(spelled.speak("1234", shape), "One two three four."), shape) == "1234"
  expect outcome(each("twelve thirty four", "1234", "one two three for"), shape) == "12-34 1234"

  expect codes("one, dash, two", `[\d-]+-\d`) == "1-2"
  expect codes("one, hyphen, two", `[\d-]+-\d`) == "1--2 1-2"
  expect codes("", `\d*|-`) == ""
}
