// What a conversation asks.

import spelled { Choice, Question }
import ../helpers { start }

test "the question is about the first position where the codes differ" {
  expect start("K, oh, twenty three", `[A-Z0-9]{4,5}`).question() == Question {
    position: 1,
    choices: [
      Choice { character: '0', words: "zero" },
      Choice { character: 'O', words: "O as in oscar" },
    ],
    sentence: "After K as in kilo, is it zero, or O as in oscar?",
  }
}

test "there's no question about one code" {
  expect start("K L four five six seven eight", `[A-Z]{2}\d{5}`).question() is none
}

test "there's a question even if the codes are too many to list" {
  expect start("oh ".repeat(40), `[A-Z0-9]{40}`).question()?.position == 0
}

fn sentence(transcript: Str, pattern: Str) -> Text {
  start(transcript, pattern).question()?.sentence else "(none)"
}

test sentence {
  "oh", `[A-Z0-9]`                => "At the start, is it zero, or O as in oscar?"
  "one dash twenty three", `.+`   => "After one, dash, two, is it zero, or three?"
  "nine eight twenty three", `.+` => "After nine, eight, two, is it zero, or three?"
  "1 2 3 4 twenty three", `.+`    => "After three, four, two, is it zero, or three?"
  "F for five", `[A-Z0-9]+`       => "After F as in foxtrot, is it four, or nothing?"
  "capital F for five", `.+`      => "After capital F as in foxtrot, is it four, or nothing?"
}

test "the end of a code is the choice \"nothing\"" {
  question = start("F for five", `[A-Z0-9]+`).question() else panic("there are two codes")
  expect question.choices.last() == Choice { character: none, words: "nothing" }
}

test "the words for a letter tell its two cases apart" {
  expect sentence("capital a, sorry, b", `[A-Za-z]`)
    == "At the start, is it capital B as in bravo, or lowercase B as in bravo?"
  expect sentence("B as in Paul", `[A-Za-z]`)
    == "At the start, is it B as in bravo, or P as in papa?"
}
