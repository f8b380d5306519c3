// The hyphens and colons of a written word, which may be dropped but are never moved. A slow model
// tries every way to put marks between a word's digits.

import spelled { Shape }
import ../helpers { all_codes, codes, sources }

test "a hyphen in a written word may still be the transcriber's" {
  expect codes("1234-5678", `\d{4} \d{4}`) == "1234 5678"
  expect codes("1-2-3-4", `\d{2}-\d{2}`) == "12-34"
  expect all_codes("555-123-4567", Shape.new(`\(\d{3}\) \d{3}-\d{4}`)) == ["(555) 123-4567"]
  expect codes("555-1234567", `\d{3}-\d{3}-\d{4}`) == "555-123-4567"
  expect codes("A-B-C 123", `[A-Z]{3}-\d{3}`) == "ABC-123"
  expect sources("1-2", `\d-\d`) == ["1-2", "1-2", "1-2"]
}

test "a written hyphen or colon isn't moved" {
  expect codes("12-3", `\d{1,2}-\d{2}`) == "(too short)"
  expect codes("12:3", `\d{1,2}:\d{2}`) == "(too short)"
  expect codes("1-23", `\d{1,2}-\d{1,2}`) == "1-23"
  expect codes("1-12-2020", `\d{1,2}-\d{1,2}-\d{4}`) == "1-12-2020"
  expect codes("AB-123", `[A-Z0-9]+-[A-Z0-9]+`) == "AB-123"
  expect codes("1:23", `\d{1,2}:\d{1,2}`) == "1:23"
}

// Every text that has one of the choices in each of some gaps, which come before, between and after
// the digits.
fn with_gaps(choices: [List<Text>]) -> List<Text> {
  var found: List<Text> = [""]
  for at, marks in choices {
    digit = if at + 1 < choices.size { "{at + 1}" } else { "" }
    found = found.flat_map(start => marks.map(mark => "{start}{mark}{digit}"))
  }

  found
}

fn gaps_of(text: Str) -> List<Text> { text.split_in(ascii_set("123456789")).map(gap => copy gap) }

// Whether a word may be a code whose marks are all fixed.
fn may_be(word: Str, code: Str) -> Bool {
  (written, wanted) = (gaps_of(word), gaps_of(code))
  keeps_all = every at, marks in written { wanted[at].contains(marks) }
  moves_none = every at in 1..written.size - 1 {
    wanted[at].bytes.all(mark => written[at].has(mark) or not word.has(mark))
  }

  keeps_all or moves_none
}

fn pattern_of(code: Str) -> Text {
  code.bytes.map(c => if c.is_digit() { `\d` } else { "[{Char(c)}]" }).join("")
}

test "a word's marks are all kept, or else none is filled in where it wasn't written" {
  written: List<Text> = ["", "-", ":"]
  fixed: List<Text> = ["", "-", ":", "/"]
  word = each(with_gaps([["", "-"], written, written, written, ["", "-"]]))
  for code in with_gaps([["", "-"], fixed, fixed, fixed, ["", "-"]]) {
    expected: List<Text> = if may_be(word, code) { [code] } else { [] }
    expect (word, all_codes(word, Shape.new(pattern_of(code)))) == (word, expected)
  }
}

test codes {
  // The word is read in other ways too.
  "A-BC, all caps", `[A-Za-z]+-[A-Za-z]+` => "A-BC"
  "capital A-BC", `[A-Za-z]+-[A-Za-z]+`   => "A-bc"
  "1–23", `\d+-\d+`                       => "1-23"
  "X-RAY", `[A-Z]+-[A-Z]+`                => "X-RAY"
  "A-BC as in dog", `[A-Z]+-[A-Z]+`       => "A-BC A-BD"
  "A-BC for cat", `[A-Z]+-[A-Z]+`         => "A-BC"
  "double 1-23", `\d{1,2}-\d{2,3}`        => "11-23"
  "1-234, sorry, five", `\d{1,2}-\d{2,3}` => "1-235"
  "12-34, sorry, five", `\d+-\d+`         => "12-35"
  "1-2-3-4, sorry, five", `\d{3}-\d`      => "123-5"
  "double 1-2", `\d{1,2}-\d{1,2}`         => "11-2 12-12"

  // Other words and the gaps between words are as they were.
  "1-2 34", `\d+-\d+`                     => "1-234 12-34 123-4"
  "twenty-three", `\d-\d\d`               => "2-03"
}

test "a word that keeps its colon may gain another, and one that drops them may keep either" {
  expect codes("1:20", `\d+:\d+:\d+`) == "1:2:0"
  expect codes("1:2:0", `\d+:\d+`) == "12:0 1:20"
}

test "a whole word keeps its hyphen in place too" {
  expect all_codes("john-paul", Shape.new(`[a-z]+-[a-z]+`, whole_words: true)) == ["john-paul"]
}

test "a word is still the same word whatever its hyphens" {
  expect codes("B 12-3, sorry, D 123", `[A-Z]+\d+`) == "BD123 D123"
}
