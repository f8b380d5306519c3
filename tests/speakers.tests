// A simulated speaker dictates a code in a mix of styles, with hesitations and slips. Whatever else
// the words may mean, the code that the speaker meant has to be offered.

import spelled { Fillers, Options, Shape }

table Item    | code: Str | words: Str {
  clue        | "b"       | "B as in boy"
  short_clue  | "d"       | "D for Dan"
  misheard    | "p"       | "B as in Paul"
  sound_alike | "k"       | "K as in cat"
  alphabet    | "x"       | "x-ray"
  homophone   | "c"       | "see"
  capital     | "Q"       | "capital Q"
  capitals    | "TT"      | "double capital tango"
  letter_oh   | "o"       | "oh"
  digit_oh    | "0"       | "oh"
  seven       | "7"       | "seven"
  doubled     | "77"      | "double seven"
  plural      | "555"     | "three fives"
  twenty      | "20"      | "twenty"
  three       | "3"       | "three"
  grouped     | "23"      | "twenty-three"
  hundreds    | "412"     | "four hundred and twelve"
  written     | "a1b2"    | "A1B2"
  dash        | "-"       | "dash"
  at_sign     | "@"       | "at"
}

table Apology | words: Str {
  sorry       | "sorry"
  i_mean      | "no, um, I mean"
  oh_no       | "oh no"
}

data Turn { item: Item, slip: (Item, Apology)?, hesitates: Bool }
type Turns = List<Turn> where it.size <= 5

test "the code that was meant is among the candidates" (turns: Turns, whole_words: Bool) {
  var code = "", transcript = ""
  for turn in turns {
    if turn.hesitates { transcript.add("uh, ") }
    if turn.slip is some((wrong, apology)) { transcript.add("{wrong.words}, {apology.words}, ") }
    transcript.add("{turn.item.words}, ")
    code.add(turn.item.code)
  }

  shape = Shape.new(".\{{code.size}}", whole_words)
  options = Options { fillers: Fillers.new(spelled.hesitations), max_candidates: 1_000_000 }
  match spelled.parse(transcript, shape, options) {
    :one(only) => expect only.text == code
    :several(candidates, _) => expect candidates.any(candidate => candidate.text == code)
    :too_many(_) => panic("five turns don't have a million readings")
  }
}
