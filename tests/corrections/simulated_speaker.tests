// A simulated speaker dictates a code in a mix of styles, with hesitations and slips. Whatever else
// the words may mean, the code that the speaker meant has to be offered.

import spelled { Fillers, Options, Shape, hesitations }
import ../helpers { all_codes, offers }

table Item    | code: Str | words: Str {
  clue        | "b"       | "B as in boy"
  short_clue  | "d"       | "D for Dan"
  like_clue   | "g"       | "G like George"
  long_clue   | "R"       | "capital R as in Robert"
  misheard    | "p"       | "B as in Paul"
  sound_alike | "k"       | "K as in cat"
  alphabet    | "x"       | "x-ray"
  homophone   | "c"       | "see"
  capital     | "Q"       | "capital Q"
  capitals    | "TT"      | "double capital tango"
  letter_oh   | "o"       | "oh"
  digit_oh    | "0"       | "oh"
  seven       | "7"       | "seven"
  doubled     | "77"      | "double seven"
  plural      | "555"     | "three fives"
  twenty      | "20"      | "twenty"
  three       | "3"       | "three"
  grouped     | "23"      | "twenty-three"
  hundreds    | "412"     | "four hundred and twelve"
  round       | "6000"    | "six thousand"
  written     | "a1b2"    | "A1B2"
  dash        | "-"       | "dash"
  at_sign     | "@"       | "at"
}

table Apology | words: Str {
  sorry       | "sorry"
  i_mean      | "no, um, I mean"
  oh_no       | "oh no"
}

data Turn { item: Item, slip: (Item, Apology)?, hesitates: Bool }
type Turns = List<Turn> where it.size <= 5

test "the code that was meant is among the candidates" (turns: Turns, whole_words: Bool) {
  var code = "", transcript = ""
  for turn in turns {
    if turn.hesitates { transcript.add("uh, ") }
    if turn.slip is some((wrong, apology)) { transcript.add("{wrong.words}, {apology.words}, ") }
    transcript.add("{turn.item.words}, ")
    code.add(turn.item.code)
  }

  shape = Shape.new(".\{{code.size}}", whole_words)
  options = Options { fillers: Fillers.new(hesitations), max_candidates: 1_000_000 }
  expect all_codes(transcript, shape, options).has(code)
}

// What a speaker has said of a phrase on stopping after each of its words.
fn beginnings(phrase: Str) -> List<Text> {
  words = phrase.words().list()
  List.filled_by(words.size, last => words[..last + 1].join(" "))
}

test "the speaker may break off a phrase after any word, and say another" {
  slip = each(Item.all.flat_map(item => beginnings(item.words)))
  apology = each(Apology.all)
  whole_words = each(false, true)
  for right in Item.all {
    transcript = "nine, {slip}, {apology.words}, {right.words}"
    expect offers("9{right.code}", transcript, `.*`, whole_words, hesitations)
  }
}

const corrections: List<Text> = [
  "sorry", "I'm sorry", "no", "wait", "oops", "whoops", "actually", "rather", "or rather",
  "correction", "I mean", "make that", "that should be", "scratch that", "my mistake", "no wait",
]

test "any correction may interrupt the clue of any letter" {
  letter = each("ABCDEFGHIJKLMNOPQRSTUVWXYZ".char_list())
  slip = each("{letter} as in", "{letter} for")
  for whole_words in [false, true] {
    for correction in corrections {
      expect offers("9z", "nine, {slip}, {correction}, zulu", `.*`, whole_words, hesitations)
    }

    for restart in ["start again", "let me start over"] {
      expect offers("z", "nine, {slip}, {restart}, zulu", `.*`, whole_words, hesitations)
    }
  }
}

test "the speaker may mend a slip and repeat what came after it" {
  last = each(Item.all)
  whole_words = each(false, true)
  for apology in Apology.all {
    for middle in Item.all {
      after = words_of([middle, last])
      transcript = "nine, one, {after}{apology.words}, eight, {after}"
      expect offers("98{code_of([middle, last])}", transcript, `.*`, whole_words, hesitations)
    }
  }
}

test "the speaker needn't say a modifier again after a slip" {
  phrases: List<Text> = [
    "B as in boy", "S as in Sam", "N for Nancy", "a hundred and two", "twenty three",
  ]
  slip = each(phrases.flat_map(phrase => beginnings(phrase)))
  apology = each(Apology.all)
  for whole_words in [false, true] {
    expect offers("9ff", "nine, double {slip}, {apology.words}, F", `.*`, whole_words, hesitations)
    expect offers("9F", "nine, capital {slip}, {apology.words}, F", `.*`, whole_words, hesitations)
  }
}

type Items = List<Item> where it.size <= 2

// The speaker says `lead` and slips, then apologizes and goes back to the start of `lead`.
data Retake { lead: Items, wrong: Item, apology: Apology, right: Item, after: Items }
type Retakes = List<Retake> where it.size <= 3

fn words_of(items: [Item]) -> Text { items.map(item => "{item.words}, ").join("") }
fn code_of(items: [Item]) -> Text { items.map(item => item.code).join("") }

test "the code that was meant is offered after longer slips, under open shapes too" (
  false_start: Items,
  retakes: Retakes,
  whole_words: Bool,
) {
  var code = "", transcript = ""
  if not false_start.is_empty() and not retakes.is_empty() {
    transcript.add("{words_of(false_start)}no, let me start again, ")
  }

  for retake in retakes {
    // A correction only reaches back about as far as what follows it, so a longer slip is mended
    // by itself.
    meant = retake.lead + [retake.right] + retake.after
    goes_back = retake.wrong.code.size <= code_of(meant[retake.lead.size..]).size
    transcript.add("{words_of(retake.lead + [retake.wrong])}{retake.apology.words}, ")
    transcript.add(words_of(if goes_back { meant } else { meant[retake.lead.size..] }))
    code.add(code_of(meant))
  }

  options = Options { fillers: Fillers.new(hesitations), max_candidates: 200 }
  for pattern in [".*", ".\{{code.size}}", ".\{{code.size / 2},}", ".\{0,{code.size + 1}}"] {
    match spelled.parse(transcript, Shape.new(pattern, whole_words), options) {
      :one(only) => expect only.text == code
      :several(candidates, _) => expect candidates.any(candidate => candidate.text == code)
      :too_many(differences) => for each in differences {
        meant = code.char_list().get(each.position)
        expect if meant is some(character) {
          each.choices.has(character)
        } else {
          each.can_be_absent
        }
      }
    }
  }
}

test "the speaker may replace any phrases with as many others, or more" (
  kept: Items,
  first: (Item, Item),
  more: List<(Item, Item)>,
  after: Items,
  apology: Apology,
  whole_words: Bool,
) {
  // Beyond the last phrase, a correction doesn't take back a mark or count past one.
  pairs =
    ([first] + more.first_items(2)).map(((wrong, right)) => (unmarked(wrong), unmarked(right)))
  slip = pairs.map(pair => pair.0)
  meant = pairs.map(pair => pair.1) + after
  transcript = "nine, {words_of(kept + slip)}{apology.words}, {words_of(meant)}"
  options = Options { fillers: Fillers.new(hesitations), max_candidates: 1_000_000 }
  offered = all_codes(transcript, Shape.new(".*", whole_words), options)
  expect offered.has("9{code_of(kept + meant)}")
}

fn unmarked(item: Item) -> Item {
  if item is :dash | :at_sign { :seven } else { item }
}

test "under a shape of fixed length, any stretch can be replaced by one as long" {
  kept = each(0..3)
  replaced = each(1..5)
  said = "one ".repeat(kept) + "two ".repeat(replaced) + "sorry " + "three ".repeat(replaced)
  parsed = spelled.parse(said, Shape.new("\\d\{{kept + replaced}}"))
  expect parsed is :one(only) and only.text == "1".repeat(kept) + "3".repeat(replaced)
}
