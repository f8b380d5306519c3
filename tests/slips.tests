// How much a correction takes back. The speaker never says a character twice, so that only the
// count of phrases decides.

import spelled { Shape }
import ./helpers { all_codes }

type Step = character | mark | sorry

// What is said at each place in the transcript. A phrase counts once, however many words it has.
table Place | character: Str | words: Str    | mark: Str | mark_name: Str {
  first     | "1"            | "one"         | "-"       | "dash"
  second    | "b"            | "B as in boy" | "."       | "dot"
  third     | "3"            | "three"       | "@"       | "at sign"
  fourth    | "x"            | "x ray"       | "/"       | "/"
  fifth     | "d"            | "D for Dan"   | "?"       | "question mark"
  sixth     | "6"            | "6"           | "+"       | "plus"
  seventh   | "t"            | "tango"       | "_"       | "underscore"
  eighth    | "c"            | "see"         | "#"       | "hash"
  ninth     | "9"            | "nine"        | "*"       | "star"
}

// Returns a step's part of the code, and its words.
fn said_at(steps: [Step], at: Size) -> (Text, Text) {
  place = Place.all[at]
  match steps[at] {
    :character => (place.character, place.words)
    :mark => (place.mark, place.mark_name)
    :sorry => ("", "sorry")
  }
}

// Every way to say this many steps, with something on each side of each correction.
fn dictations(size: Int) -> List<List<Step>> {
  var found: List<List<Step>> = [[]]
  for at in 0..size {
    found = found.flat_map(before => {
      may_correct = 0 < at < size - 1 and before.last() != :sorry
      Step.all.filter(step => step != :sorry or may_correct).map(step => before + [step])
    })
  }

  found
}

// What may be left of the steps that stand, after the correction at `at`.
fn corrected(steps: [Step], at: Size, standing: [Size]) -> List<List<Size>> {
  following = steps[at + 1..].find_where(step => step != :character) else (steps.size - at - 1)
  var found = List<List<Size>>()
  for amount in 1..=standing.size {
    taken = standing.last_items(amount)
    is_counted = amount <= following and taken.all(each => steps[each] == :character)
    passed = steps[taken[0]..at].count(step => step == :sorry)
    if amount == 1 or (is_counted and passed <= 1) {
      found.push(standing[..standing.size - amount])
    }
  }

  found
}

fn codes_meant(steps: [Step]) -> List<Text> {
  var readings: List<List<Size>> = [[]]
  for at, step in steps {
    readings = readings.flat_map(standing => {
      if step == :sorry { corrected(steps, at, standing) } else { [standing + [at]] }
    })
  }

  texts = readings.map(standing => standing.map(at => said_at(steps, at).0).join(""))
  Set.of(texts).keys().sorted()
}

test "a correction takes back just the amounts that the count of phrases allows" {
  set_time_limit(120s)
  shape = Shape.new(`.*`)
  for steps in dictations(each(1..=9)) {
    transcript = List.filled_by(steps.size, at => said_at(steps, at).1).join(", ")
    expect (transcript, all_codes(transcript, shape)) == (transcript, codes_meant(steps))
  }
}

fn spaced(digits: Str) -> Text { digits.char_list().map(digit => "{digit} ").join("") }

// The retake is one written word, so the count of phrases can't be what lets it reach so far.
test "a retake reaches past one earlier correction, as far as it is long" {
  first = "1234"[..each(2..=4)]
  mended = "567"[..each(1..=3)]
  for from in 0..first.size - 1 {
    replaced = first.size - 1 - from + mended.size
    for size in 2..=7 {
      retake = first[from..from + 1] + "0".repeat(size - 1)
      code = first[..from] + retake
      said = "{spaced(first)}sorry {spaced(mended)}sorry"
      expect all_codes("{said} {retake}", Shape.new(`\d+`)).has(code) == (replaced <= size)
      expect not all_codes("{said} 8 sorry {retake}", Shape.new(`\d+`)).has(code)
    }
  }
}
