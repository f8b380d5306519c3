// Characters that are said by name, and what a failure reports.

import spelled { NoFit, Word }
import ../helpers { codes, sources }

test codes {
  "Bravo, Kilo, one two three four five.", `[A-Z]{2}\d{5}` => "BK12345"
  "adam boy charles able baker", `[A-Z]+` => "ABCAB"
  "see you are why zed", `[A-Z]+`         => "CURYZ"
  "won to for ate niner", `\d+`           => "12489"
  "a dash b slash c question mark", `.+`  => "a-b/c?"
  "", `\d*`                               => ""
}

test "the shape decides whether oh is a letter" {
  expect codes("oh oh oh oh", `[A-Z]{2}\d{2}`) == "OO00"
  expect codes("oh oh", `[A-Z0-9]{2}`) == "00 0O O0 OO"
  expect codes("oh seven", `O\d|\d{3}`) == "O7"
  expect codes("oscar zero", `[A-Z0-9]{2}`) == "O0"
}

test "a letter is in lower case wherever the shape allows that" {
  expect codes("A B", `[A-Za-z]{2}`) == "ab"
  expect codes("a b", `[A-Z][A-Za-z]`) == "Ab"
  expect codes("a b c", `[A-Z]+[a-z]+`) == "ABc Abc"
}

test "a code that fits in several ways is only given once" {
  expect codes("one two three", `\d*\d*|\d{3}`) == "123"
}

test "a failure names the word to ask about" {
  expect codes("one banana two", `\d{2}`) == "(not understood: banana)"
  expect codes("one bravo two", `\d{3}`) == "(doesn't fit: bravo)"
  expect codes("one two three", `\d{2}`) == "(doesn't fit: three)"
  expect codes("one", `\d{2}`) == "(too short)"
  expect codes("", `\d`) == "(too short)"
}

test "a failure's message gives the word's position and not the word" {
  word = Word { text: "secret", start: 4 }
  expect "{NoFit.not_understood(word)}" == "the word at byte 4 wasn't understood"
  expect "{NoFit.does_not_fit(word)}" == "the word at byte 4 doesn't fit the expected shape"
  expect "{NoFit.too_short}" == "the words ended before the code did"
}

test "each character has its words" {
  expect sources("X ray, at sign, oh.", `X@\d`) == ["X ray", "at sign", "oh"]
}
