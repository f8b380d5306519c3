// Which names of letters may be whole words, in a row of three or more.

import spelled { Shape }
import ../helpers { all_codes }

// `word` is the whole word, for those of a spelling alphabet.
table Name  | said: Str     | letter: Str | word: Str? | is_nato: Bool {
  initial   | "j"           | "j"         | none       | false
  sound     | "bee"         | "b"         | none       | false
  with_clue | "T as in Tom" | "t"         | none       | false
  surname   | "King"        | "k"         | "king"     | false
  city      | "new york"    | "n"         | "newyork"  | false
  nato      | "mike"        | "m"         | "mike"     | true
}

fn rows(size: Int) -> List<List<Name>> {
  if size == 0 { return [[]] }
  rows(size - 1).flat_map(row => Name.all.map(name => row + [name]))
}

fn codes_meant(row: [Name]) -> List<Text> {
  has_three_nato = any at in 0..row.size - 2 { row[at..at + 3].all(name => name.is_nato) }
  var codes: List<Text> = [""]
  for name in row {
    var endings: List<Text> = [name.letter]
    if name.word is some(word) and row.size <= 4 and not has_three_nato { endings.push(word) }
    codes = codes.flat_map(code => endings.map(ending => code + ending))
  }

  codes.sorted()
}

test "every row gives each of its names as a letter, and as a word just where that's allowed" {
  shape = Shape.new(`.*`, whole_words: true)
  for row in rows(each(3..=5)) {
    transcript = row.map(name => name.said).join(" ")
    expect (transcript, all_codes(transcript, shape)) == (transcript, codes_meant(row))
  }
}

test "a NATO word is one however it's written" {
  word =
    each("Alfa", "charley", "fox trot", "juliett", "juliette", "whisky", "x-ray", "x ray", "xray")
  expect all_codes("mike {word} oscar", Shape.new(`.*`, whole_words: true)).size == 1
}
