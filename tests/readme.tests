// The examples and tables in README.md.

import spelled { Conversation, Fillers, Options, Shape }
import ./helpers { addresses, after, behind, codes, open, outcome, start }

test codes {
  "bravo baker bee B as in boy B for Bob", `[A-Z]+` => "BBBBB"
  "T for tree", `[^a-z]+`                           => "T T43"
  "oh", `[^a-z]+`                                   => "0 O"
  "the letter oh", `[^a-z]+`                        => "O"
  "twenty three", `.+`                              => "203 23"
  "a hundred and five", `.+`                        => "105"
  "double seven two sevens", `.+`                   => "7777"
  "double u", `[^a-z]+`                             => "UU W"
  "dash hyphen", `.+`                               => "--"
  "capital a, b", `.+`                              => "Ab"
  "a b, all caps", `.+`                             => "AB"
  "AB-123", `[^a-z]+`                               => "AB-123 AB123"
  "one two three, sorry, seven", `.+`               => "127"
  "one two three, sorry, four five", `.+`           => "1245 145"
  "12345, sorry, four six", `.+`                    => "123446 12346 46"
  "one two, start again, five", `.+`                => "5"
}

expect addresses("john dot smith at example dot com") == "john.smith@example.com"

fn with_words(transcript: Str) -> Text { outcome(transcript, Shape.new(`.+`, whole_words: true)) }

expect with_words("j r king") == "jrk jrking"
expect with_words("capital group") == "Group capitalgroup"

test "the cases in which one code can still be wrong" {
  expect codes("B as in big boy", `[A-Z]+`) == "BB"
  expect codes("B for big, A", `[^a-z]+`) == "B4A"
  expect codes("aB3x", `.+`) == "ab3x"
  expect codes("Summer23!", `.+`) == "summer23"
  expect codes("UH-HUH", `[A-Z]+`) == "UHHUH"
  options = Options { fillers: Fillers.new(["oh"]) }
  expect outcome("double, oh, seven", Shape.new(`\d+`), options) == "007"
  expect codes("one two three, sorry, 45", `\d+`) == "1245"
  expect codes("one two three, sorry, four", `\d+`) == "124"
  expect codes("one two three four", `\d{4}|\d{2}-\d{2}`) == "1234"
  expect codes("D as in a dog", `[B-Z]+`) == "DD"
  expect codes("K, three 0s", `[A-Z0-9]+`) == "K30S"
  expect codes("twenty B, sorry, three", `\d+`) == "203"

  expect codes("twelve hundred", `\d+\.\d{2}`) == "12.00"
  expect codes("-1250", `\d+\.\d{2}`) == "12.50"
  expect codes("four five five one, sorry, 556 dash 1234", `\d{3}-\d{4}|\d{3}-\d{3}-\d{4}`)
    == "455-556-1234"
  expect codes("one two dot three, sorry, three four", `\d{2}-\d{2}`) == "12-34"
  expect codes("one two three, sorry, four dot five six", `\d+\.\d{2}`) == "124.56"

  expect with_words("dr no, sorry, smith") == "smith"
  expect with_words("j r jay") == "jrj"
  expect with_words("j r r t king") == "jrrtk"
  expect with_words("capital group.com") == "Group.com"
  expect with_words("jay for justice") == "j"
  expect with_words("city x-ray") == "cityx"
  expect with_words("7-eleven") == "711"
  expect with_words("sam as in samuel") == "s"
  chatty = Options { fillers: Fillers.new(spelled.hesitations + ["you know"]) }
  expect outcome("ah young", Shape.new(`.+`, whole_words: true), chatty) == "young"
  expect outcome("m a double, you know, t", Shape.new(`.{8}`, whole_words: true), chatty)
    == "mawknowt"
  expect addresses("b at x dash dot com") == "b@x-.com"

  expect after(start("a b, all caps", `[A-Za-z]+`), "the second letter is C") == "Ac"
  expect after(start("oh oh seven", `\d{1,3}`, ["oh"]), "oh oh seven") == "7"
  expect after(start("1250", `\d+|\d+\.\d{2}`), "one two five zero") == "1250"
  expect after(start("one hundred thousand five", `\d+`), "zero") == "1000005"
}

test "the example of parsing a code" {
  shape = Shape.new(`[A-Z]\d{3}-\d{2}`)
  options = Options { fillers: Fillers.new(spelled.hesitations + ["it's"]) }
  said = "It's B as in boy, um, double seven, oh, dash, twenty three"
  :one(code) = spelled.parse(said, shape, options) else panic("one fits")
  expect code.text == "B770-23" and code.words_behind(1) == "double seven"
  expect spelled.speak(code.text, shape) == "B as in bravo, seven, seven, zero, dash, two, three"
}

test "the example of holding a call" {
  var talk = Conversation.new("K, oh, twenty three", Shape.new(`[A-Z0-9]{4,5}`))
  var seen = List<Text>(), asked = List<Text>()
  for reply in ["the letter", "three", "no, the first letter is A as in apple"] {
    if talk.question() is some(question) { asked.push(question.sentence) }
    talk = talk.reply(reply)
    seen.push(open(talk))
  }

  expect asked == [
    "After K as in kilo, is it zero, or O as in oscar?",
    "After K as in kilo, O as in oscar, two, is it zero, or three?",
  ]

  expect seen == ["KO203 KO23", "KO23", "AO23"]
  expect behind(talk)[0] == "3:A as in apple"
}
