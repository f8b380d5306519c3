// How much a correction takes back. The speaker never says a character twice, so that only the
// count of phrases decides.

import spelled { Fillers, Options, Shape }
import ../helpers { all_codes }

type Token = character | mark | sorry

// What is said at each slot in the transcript. A phrase counts once, however many words it has.
table Slot | character: Str | words: Str    | mark: Str | mark_name: Str {
  first    | "1"            | "one"         | "-"       | "dash"
  second   | "b"            | "B as in boy" | "."       | "dot"
  third    | "3"            | "three"       | "@"       | "at sign"
  fourth   | "x"            | "x ray"       | "/"       | "/"
  fifth    | "d"            | "D for Dan"   | "?"       | "question mark"
  sixth    | "6"            | "6"           | "+"       | "plus"
  seventh  | "t"            | "tango"       | "_"       | "underscore"
  eighth   | "c"            | "see"         | "#"       | "hash"
  ninth    | "9"            | "nine"        | "*"       | "star"
}

// Returns a token's part of the code, and its words.
fn said_at(tokens: [Token], at: Size) -> (Text, Text) {
  slot = Slot.all[at]
  match tokens[at] {
    :character => (slot.character, slot.words)
    :mark => (slot.mark, slot.mark_name)
    :sorry => ("", "sorry")
  }
}

// Every way to say this many tokens, with something on each side of each correction.
fn dictations(size: Int) -> List<List<Token>> {
  var found: List<List<Token>> = [[]]
  for at in 0..size {
    found = found.flat_map(before => {
      may_correct = 0 < at < size - 1 and before.last() != :sorry
      Token.all.filter(token => token != :sorry or may_correct).map(token => before + [token])
    })
  }

  found
}

// What may be left of the tokens that stand, after the correction at `at`.
fn corrected(tokens: [Token], at: Size, standing: [Size]) -> List<List<Size>> {
  following = tokens[at + 1..].find_where(token => token != :character) else (tokens.size - at - 1)
  var found = List<List<Size>>()
  for amount in 1..=standing.size {
    taken = standing.last_items(amount)
    is_counted = amount <= following and taken.all(each => tokens[each] == :character)
    passed = tokens[taken[0]..at].count(token => token == :sorry)
    if amount == 1 or (is_counted and passed <= 1) {
      found.push(standing[..standing.size - amount])
    }
  }

  found
}

fn codes_meant(tokens: [Token]) -> List<Text> {
  var readings: List<List<Size>> = [[]]
  for at, token in tokens {
    readings = readings.flat_map(standing => {
      if token == :sorry { corrected(tokens, at, standing) } else { [standing + [at]] }
    })
  }

  texts = readings.map(standing => standing.map(at => said_at(tokens, at).0).join(""))
  Set.of(texts).keys().sorted()
}

test "a correction takes back just the amounts that the count of phrases allows" {
  set_time_limit(120s)
  shape = Shape.new(`.*`)
  for tokens in dictations(each(1..=9)) {
    transcript = List.filled_by(tokens.size, at => said_at(tokens, at).1).join(", ")
    expect (transcript, all_codes(transcript, shape)) == (transcript, codes_meant(tokens))
  }
}

fn spaced(digits: Str) -> Text { digits.char_list().map(digit => "{digit} ").join("") }

// The retake is one written word, so the count of phrases can't be what lets it reach so far.
test "a retake reaches past one earlier correction, as far as it is long" {
  first = "1234"[..each(2..=4)]
  mended = "567"[..each(1..=3)]
  for from in 0..first.size - 1 {
    replaced = first.size - 1 - from + mended.size
    for size in 2..=7 {
      retake = first[from..from + 1] + "0".repeat(size - 1)
      code = first[..from] + retake
      said = "{spaced(first)}sorry {spaced(mended)}sorry"
      expect all_codes("{said} {retake}", Shape.new(`\d+`)).has(code) == (replaced <= size)
      expect not all_codes("{said} 8 sorry {retake}", Shape.new(`\d+`)).has(code)
    }
  }
}

table Slip | words: Str | code: Str {
  digits   | "13579"    | "13579"
  lettered | "AB135"    | "ab135"
  marked   | "jo.ann"   | "jo.ann"
  name     | "peterson" | "peterson"
  short    | "lu"       | "lu"
}

// Ways to say up to four characters one at a time.
table Mend | words: Str           | code: Str                                 | joint: Str {
  named    | "four/six/eight/two" | "4682"                                    | " "
  written  | "4/6/8/2"            | "4682"                                    | ", "
  letters  | "x/z/q/v"            | "xzqv"                                    | ", um, "
  clues    | "X as in xylophone/the letter Z/capital Q/V for Victor" | "xzQv" | " "
  hyphened | "4/6/8/2"            | "4682"                                    | "-"
}

// What may follow those characters, none of which adds to their count.
table Sequel | words: Str          | code: Str {
  the_end    | ""                  | ""
  mark       | "slash two two two" | "/222"
  word       | "jones two two two" | "jones222"
  group      | "22 two two"        | "2222"
  number     | "two hundred"       | "200"
  plural     | "two sevens"        | "77"
}

test "a word loses as many characters as are said one at a time after it, or fewer" {
  slip = each(Slip.all)
  mend = each(Mend.all)
  options = Options { fillers: Fillers.new(["um"]) }
  shape = Shape.new(`[^-]*`, whole_words: true)
  for count in 1..=4 {
    mended = mend.words.split('/').list()[..count].join(mend.joint)
    for sequel in Sequel.all {
      said = "{slip.words}, sorry, {mended} {sequel.words}"
      offered = all_codes(said, shape, options)
      for taken in 0..=slip.code.size {
        code = slip.code[..slip.code.size - taken] + mend.code[..count] + sequel.code
        is_due = taken == slip.code.size or 1 <= taken <= count

        // A written word that comes next may take back as much as it's long, hyphens and all.
        if mend == :hyphened and count < taken < 2 * count { continue }
        expect (said, code, offered.has(code)) == (said, code, is_due)
      }
    }
  }
}

test "the characters that follow are counted up to a mark in a written word, or a correction" {
  expect all_codes("peterson, sorry, e n@x.com", Shape.email())
    == ["en@x.com", "petersen@x.com", "petersoen@x.com"]
  expect all_codes("peterson, sorry, en@x.com", Shape.email()) == ["en@x.com"]
  expect all_codes("13579, sorry, four six, sorry, eight", Shape.new(`\d{5,}`))
    == ["13548", "135748"]
}
