// A letter with a clue, as in "B as in boy" or "B for Bob".

import spelled { Fillers, Options, Shape }
import ../helpers { codes, outcome, sources }

test "the example in the spec" {
  said = "B as in boy, double seven, oh, dash, twenty three"
  expect codes(said, `[A-Z]\d{3}-\d{2}`) == "B770-23"
  expect codes(said, `[A-Z]\d{2}[A-Z]-\d{3}`) == "B77O-203"
  expect sources(said, `[A-Z]\d{3}-\d{2}`)
    == ["B as in boy", "double seven", "double seven", "oh", "dash", "twenty three", "twenty three"]
}

test codes {
  "see as in cat, Z as in zucchini, N as in New York", `\w+` => "czn"
  "oh as in orange, oh as in zero", `\w+`                  => "o0"
  "S as in seven, D as in dash, X as in x-ray", `.+`       => "sdx"
  "capital B as in boy, double T as in Tom", `\w+`         => "Btt"
  "double u as in whiskey, double u as in umbrella", `\w+` => "wuu"
  "12AB as in boy", `\w+`                                  => "12ab"
  "E as in école", `\w+`                                   => "e"
  "B as in", `\w+`                                         => "(not understood: as)"
  "as in boy", `\w+`                                       => "(not understood: as)"
  "hello as in boy", `\w+`                                 => "(not understood: hello)"
}

test "when a letter and its clue disagree, both are offered" {
  expect codes("B as in Paul", `[A-Z]`) == "B P"
  expect codes("K as in cat", `[A-Z]`) == "C K"
  expect codes("eight as in apple", `[A-Z]`) == "A"
  expect codes("1B as in dog", `\w+`) == "1b 1d"
}

test "a clue may say whether it's a letter or a number" {
  expect codes("four as in the number four", `\d+`) == "4 44"
  expect codes("one, oh as in the number zero, five", `\w{3}`) == "105"
  expect codes("oh as in the letter", `\w`) == "o"
  expect codes("forty two as in the number", `\d+`) == "402 42"
  expect codes("two as in the number, 23", `\d+`) == "223"
  expect codes("ALL-CAPS as in the letter ALL-CAPS", `\w+`) == "ALLCAPS"
  expect codes("eight as in the letter", `\w`) == "(not understood: as)"
  expect codes("N as in number, M as in number", `\w+`) == "nm nn"
}

test "a kind means the same after as in as it does before the character" {
  name = each("oh", "O", "for", "8", "twelve", "B", "see", "tango", "dash")
  kind = each("the letter", "the number", "the digit")
  meant = codes("{kind} {name}", `.+`)
  after = codes("{name} as in {kind}", `.+`)
  if meant.starts_with("(not understood") {
    expect after == "(not understood: as)"
  } else {
    expect after == meant
    expect codes("{name} as in {kind} {name}", `.+`).words().has(meant)
  }
}

test "for and like bring in a clue only if it agrees" {
  expect codes("B for bravo, F for Freddie, D like dog", `[A-Z0-9]+`) == "BFD"
  expect codes("B for papa", `[A-Z0-9]+`) == "B4P"
  expect codes("B for B", `[A-Z0-9]+`) == "B4B"
  expect codes("bravo for bravo", `[A-Z0-9]+`) == "B4B"
  expect codes("B like dog", `[A-Z0-9]+`) == "(not understood: like)"
}

test "a clue after for may have another meaning" {
  expect codes("T for tree, one two", `[A-Z]\d{2,4}`) == "T12 T4312"
  expect codes("T for tree, one two", `[A-Z]\d{2}`) == "T12"
  expect codes("F for five", `[A-Z0-9]+`) == "F F45"
  options = Options { fillers: Fillers.new(["okay"]) }
  expect outcome("O for okay", Shape.new(`[A-Z0-9]+`), options) == "04 O O4"
}

test "such a clue is a whole word or name, after a bare letter" {
  expect codes("T for tea, B for BOB", `[A-Z]+`) == "TB"
  expect codes("tango for two", `[A-Z0-9]+`) == "T42"
  expect codes("B for B12", `[A-Z0-9]+`) == "B4B12"
  expect codes("D for double seven", `[A-Z0-9]+`) == "D477"
  expect codes("oh for zero", `[A-Z0-9]+`) == "040 O40"
  expect codes("T for tree as in the number", `[A-Z0-9]+`) == "T43"
  expect codes("A for, all caps", `\w+`) == "A4"
  expect codes("B T for tree, sorry, D", `[A-Z]+`) == "BD"
  expect sources("double D like dash", `.+`) == ["double D like dash", "double D like dash"]
}
