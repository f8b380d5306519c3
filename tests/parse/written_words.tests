// Words that a transcriber wrote as characters, such as "AB-123", and the punctuation around them.

import spelled { Fillers, Options, Shape }
import ../helpers { addresses, all_codes, codes, outcome, sources }

test "characters that a transcriber ran together are read as written" {
  expect codes("AB 12345.", `[A-Z]{2}\d{5}`) == "AB12345"
  expect codes("ab12 thirty four 5", `[A-Z]{2}\d{5}`) == "AB12345"
  expect codes("1,234", `\d+`) == "1234"
  expect codes("23", `\d+`) == "23"
  expect codes("Jo.Ann@example.com", `.+`) == "jo.ann@example.com"
  expect codes("a @ b . c - d '", `.+`) == "a@b.c-d'"
}

test "the shape decides whether a transcriber's marks were spoken" {
  expect codes("AB-123", `[A-Z]{2}\d{3}`) == "AB123"
  expect codes("AB-123", `[A-Z]{2}-?\d{3}`) == "AB-123 AB123"
  expect codes("‘AB12–345’.", `[A-Z]{2}\d{5}`) == "AB12345"
  expect codes("J-O-H-N", `[a-z]+`) == "john"
  expect codes("B.A. 12:30", `[A-Z]{2}\d{4}`) == "BA1230"
  expect codes("1.5", `\d+`) == "(doesn't fit: 1.5)"
}

test "the punctuation around a quoted word isn't part of the code" {
  expect codes(each(`“seven”, “eight”.`, `"seven," "eight."`, `(“seven”) eight…?`), `.+`) == "78"
}

test "a mark in quotes is that character" {
  expect codes(each(`a ‘!’ b`, `a "!". b`, `a "!," b`, `a ("!") b`), `.+`) == "a!b"
  expect codes(each(`a "," b`, `a “,” b`), `.+`) == "a,b"
  expect codes(`"seven","eight"`, `.+`) == "78"
}

test "a known word in capitals may be letters" {
  expect codes("AT 123", `[A-Z]{2}\d{3}`) == "AT123"
  expect codes("OH", `[A-Z0-9]+`) == "0 O OH"
  expect codes("BRAVO DOUBLE SEVEN", `[A-Z]\d\d`) == "B77"
  expect codes("at 123", `[A-Z]{2}\d{3}`) == "(doesn't fit: at)"
}

test "other words aren't taken for characters" {
  expect codes("it 123", `.+`) == "(not understood: it)"
  expect codes("É1", `.+`) == "(not understood: É1)"
}

test "a number or a repeat may be hyphenated with letters and digits" {
  expect codes("Triple-A seven", `[A-Z0-9]+`) == "AAA7"
  expect codes("B-seven double-7 AB-twelve", `[A-Z0-9]+`) == "B777AB12"
  expect codes("one-o-five B-oh-7", `\d{3}B\d\d`) == "105B07"
  expect codes("TEN-123", `[A-Z]{3}-\d{3}`) == "TEN-123"
  expect addresses("a-to-z at x dot com") == "a-to-z@x.com atoz@x.com"
}

test "other names that are run together aren't taken for their letters" {
  word = each("alpha-bravo", "B-as-in-boy", "seven--", "twenty–three", "seven...eight", "uh-oh")
  expect codes("one {word} two", `.+`) == "(not understood: {word})"
  expect codes("3f-ee-be FOX-12", `[^-]+`) == "3feebefox12"
  expect codes("mike-jones@x.com", `.+-+.+`) == "mike-jones@x.com"
  expect addresses("john-paul at x dot com") == "john-paul@x.com johnpaul@x.com"
}

test "a grunt isn't taken for its letters" {
  grunt = each("uh-huh", "Mm-hmm")
  expect codes("K, {grunt}, four", `[A-Z0-9]+`) == "(not understood: {grunt})"
  options = Options { fillers: Fillers.new([grunt]) }
  expect outcome("K, {grunt}, four", Shape.new(`[A-Z0-9]+`), options) == "K4"
}

test "characters and names may still be hyphenated" {
  expect codes("a-b-c", `[A-Z0-9]+`) == "ABC"
  expect codes("AB-CD", `[A-Z0-9]+`) == "ABCD"
  expect codes("ab-12", `[A-Z0-9]+`) == "AB12"
  expect codes("x-ray, B-seven, triple-A", `[A-Z0-9]+`) == "XB7AAA"
}

table Part | text: Str | is_word: Bool | has_digit: Bool {
  small    | "q"       | false         | false
  capital  | "Q"       | false         | false
  capitals | "QZ"      | false         | false
  grunt    | "uh"      | true          | false
  titled   | "Hmm"     | true          | false
  mixed    | "mM"      | true          | false
  short    | "y'know"  | true          | false
  digit    | "7"       | false         | true
  both     | "qz7"     | false         | true
}

test "a hyphenated word is refused just when it has no digit and a part that's a word" {
  hyphen = each("-", "–")
  first = each(Part.all)
  for second in Part.all {
    joined: List<List<Part>> = [
      [first, second],
      [first, second, :small],
      [:capitals, first, second],
    ]
    for parts in joined {
      word = parts.map(part => part.text).join(hyphen)
      letters = parts.map(part => part.text.lower_ascii()).join("")
      is_refused = parts.any(part => part.is_word) and not parts.any(part => part.has_digit)
      expect codes("K {word}", `[^-]+`)
        == if is_refused { "(not understood: {word})" } else { "k{letters}" }
      expect outcome(word, Shape.new(`[^-]+`, whole_words: true)) == letters
    }
  }
}

const names: List<Text> = [
  "seven", "Twenty", "hundred", "oh", "for", "double", "triple", "sevens", "capital", "bravo",
  "john", "see", "dash", "point", "sorry",
]

test "a name that's joined to another word gives no code that it wouldn't give apart" {
  shape = Shape.new(`[A-Z0-9]+`)
  name = each(names)
  joint = each("-", "--", "–", "...")
  for other in names + ["B", "a", "7", "12", "AB"] {
    for (first, second) in [(name, other), (other, name)] {
      apart = all_codes("{first} {second}", shape)
      expect all_codes("{first}{joint}{second}", shape).all(code => apart.has(code))
    }
  }
}

test "a modifier applies to the first character of a run" {
  expect codes("double 73", `\d+`) == "7373 773"
  expect codes("capital AB1", `\w+`) == "Ab1"
}

test "a run is the word behind each of its characters" {
  expect sources("A1 two", `.+`) == ["A1", "A1", "two"]
}
