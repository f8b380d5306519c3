// Compares `parse` with a slow model that tries every reading of every word. The model is written
// from the spec, for a few words, and uses nothing of the package's.

import spelled { Difference, Fillers, Options, Shape }

table Said | words: Str {
  boy      | "B as in boy"
  oh       | "oh"
  three    | "three"
  twenty   | "twenty"
  double   | "double"
  dash     | "dash"
  um       | "um"
}

type Utterance = List<Said> where it.size <= 8

fn alone(said: Said) -> List<Text> {
  match said {
    :boy => ["B"]
    :oh => ["O", "0"]
    :three => ["3"]
    :twenty => ["20"]
    :dash => ["-"]
    :double | :um => []
  }
}

fn every_reading(said: [Said], times: Int) -> List<Text> {
  first = said.first() else return if times == 1 { [""] } else { [] }
  if first == :double and times == 1 { return every_reading(said[1..], 2) }

  var starts = alone(first).map(text => (text, 1)), found = List<Text>()
  if said is [:twenty, :three, ..] { starts.push(("23", 2)) }
  for (text, used) in starts {
    for rest in every_reading(said[used..], 1) { found.push(text.repeat(times) + rest) }
  }

  found
}

table Class | pattern: Str | members: Str {
  letters   | `[A-Z]`      | "BO"
  digits    | `\d`         | "023"
  either    | `[A-Z0-9]`   | "BO023"
  dash      | `-`          | "-"
  anything  | `[^a-z]`     | "BO023-"
}

type Few = Int where 0 <= it <= 3
data Part { set: Class, least: Few, extra: Few? }
type Form = List<Part> where it.size <= 3

fn pattern_of(form: [Part]) -> Text {
  form
    .map(part => {
      most = if part.extra is some(extra) { "{part.least + extra}" } else { "" }
      "{part.set.pattern}\{{part.least},{most}}"
    })
    .join("")
}

fn matches(form: [Part], code: [u8]) -> Bool {
  part = form.first() else return code.is_empty()
  any size in part.least..code.size + 1 {
    size <= part.least + (part.extra else code.size)
      and code[..size].all(c => part.set.members.bytes.has(c))
      and matches(form[1..], code[size..])
  }
}

fn differences_of(codes: [Text]) -> List<Difference> {
  var found = List<Difference>()
  for position in 0..40 {
    if codes.all(code => code.get(position) == codes[0].get(position)) { continue }
    choices =
      "-023BO".char_list().filter(c => codes.any(code => code.char_list().get(position) == c))
    found.push(Difference {
      position,
      choices,
      can_be_absent: codes.any(code => code.size <= position),
    })
  }

  found
}

fn compare(said: [Said], forms: [List<Part>]) {
  shape = Shape.new(forms.map(form => pattern_of(form)).join("|"))
  var expected = List<Text>()
  for code in every_reading(said.filter(word => word != :um), 1).sorted() {
    fits = forms.any(form => matches(form, code.bytes))
    expect shape.fits(code) == fits
    if fits { expected.push_unique(code) }
  }

  transcript = said.map(word => word.words).join(", ")
  options = Options { fillers: Fillers.new(["um"]) }
  parsed = spelled.parse(transcript, shape, options) catch _ {
    expect expected == []
    return
  }

  if parsed is :one(only) {
    expect expected == [only.text]
    return
  }

  :several(candidates, differences) = parsed else panic("eight words have at most 256 readings")
  expect candidates.size > 1 and candidates.map(candidate => candidate.text) == expected
  expect differences == differences_of(expected)

  limited =
    spelled.parse(transcript, shape, Options { ..options, max_candidates: expected.size - 1 })
  expect limited is :too_many(unlisted) and unlisted == differences
}

test "parse agrees with the model" (said: Utterance, first: Form, second: Form) {
  compare(said, [first, second])

  // Most random shapes fit nothing, so try one with an open end too.
  compare(said, [first + [Part { set: :anything, least: 0, extra: none }], second])
}

test "parse agrees with the model on everything of up to four words" {
  set_time_limit(120s)
  var utterances: List<List<Said>> = [[]]
  for _ in 0..4 {
    utterances = utterances.flat_map(said => Said.all.map(word => said + [word]))
    for said in utterances {
      compare(said, [[Part { set: :anything, least: 0, extra: none }]])
      compare(said, [
        [Part { set: :letters, least: 0, extra: 1 }, Part { set: :digits, least: 3, extra: 1 }],
      ])
    }
  }
}
