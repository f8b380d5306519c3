// Numbers of several words, including those with a slip inside them.

import ../helpers { after, behind, codes, offers, roles, sources, start }

test "the shape decides whether twenty three is 23 or 203" {
  expect codes("twenty three", `\d{2}`) == "23"
  expect codes("twenty three", `\d{3}`) == "203"
  expect codes("twenty-three", `\d+`) == "203 23"
  expect codes("twenty three forty five", `\d{5}`) == "20345 23405"
}

test codes {
  "nineteen eighty four", `\d{4}`      => "1984"
  "nineteen-oh-five", `\d+`            => "1905"
  "ten four", `\d+`                    => "104"
  "twenty zero", `\d+`                 => "200"
  "twenty ten", `\d+`                  => "2010"
  "one thousand ten hundred", `\d+`    => "10001000"
  "ten hundred thousand", `\d+`        => "(not understood: thousand)"
  "twenty twelve", `\d+`               => "2012"
  "forty to", `\d{2}`                  => "42"
  "oh eight hundred", `\d+`            => "0800"
  "one hundred five", `\d+`            => "1005 105"
  "one hundred and five", `\d+`        => "105"
  "a hundred and twelve", `\w+`        => "112"
  "twelve hundred thirty", `\d{4}`     => "1230"
  "two hundred three hundred", `\d+`   => "200300"
  "two thousand nineteen", `\d+`       => "200019 2019"
  "two thousand twelve hundred", `\d+` => "20001200"
  "nine hundred ninety nine thousand nine hundred and ninety nine", `\d{6}` => "999999"
  "three million and one", `\d+`       => "3000001"
  "five and six", `\d+`                => "(not understood: and)"
  "hundred", `\d+`                     => "(not understood: hundred)"
}

test "a number's words are behind each of its digits" {
  expect sources("twenty three", `\d{2}`) == ["twenty three", "twenty three"]
  expect sources("twenty three", `\d{3}`) == ["twenty", "twenty", "three"]
}

test "what a correction leaves of a number may join what follows" {
  expect codes("one hundred and fifteen, sorry, five", `\d{3}`) == "105 115"
  expect codes("two hundred and forty, sorry, four", `\d{3}`) == "204 244"
  expect codes("two thousand and nineteen, sorry, nine", `\d{4}`) == "2009 2019"
  expect offers("2050", "two thousand five hundred, sorry, fifty", `\d{4}`)
  expect after(start("105", `\d{3}`), "one hundred and fifteen, sorry, five") == "105"
}

const small: List<Text> = [
  "", "one", "two", "three", "four", "five", "six", "seven", "eight", "nine", "ten", "eleven",
  "twelve", "thirteen", "fourteen", "fifteen", "sixteen", "seventeen", "eighteen", "nineteen",
]

const tens: List<Text> = [
  "twenty", "thirty", "forty", "fifty", "sixty", "seventy", "eighty", "ninety",
]

fn in_words(n: Int) -> Text {
  if n < 20 { return small[n] }
  if n < 100 { return "{tens[n / 10 - 2]} {small[n % 10]}" }
  if n < 1000 { return "{small[n / 100]} hundred {in_words(n % 100)}" }
  if n < 1_000_000 { return "{in_words(n / 1000)} thousand {in_words(n % 1000)}" }
  "{in_words(n / 1_000_000)} million {in_words(n % 1_000_000)}"
}

type Sayable = Int where 1 <= it < 1_000_000_000

test "a number said in full is the only code of its length" (n: Sayable) {
  expect codes(in_words(n), "\\d\{{"{n}".size}}") == "{n}"
}

test "every number up to 1,100 is read" {
  for n in 1..=1100 { expect codes(in_words(n), "\\d\{{"{n}".size}}") == "{n}" }
}

// The words of a number, with an "and" before any tens and units that end it.
fn words_with_and(n: Int) -> List<Text> {
  said = if n > 100 and n % 100 > 0 {
    "{in_words(n - n % 100)} and {in_words(n % 100)}"
  } else {
    in_words(n)
  }

  said.words().map(word => copy word)
}

const slips: List<Text> = [
  "five, sorry",
  "fifteen, I mean",
  "forty, oh no",
  "forty two, sorry",
  "five hundred, sorry",
  "thousand, sorry",
  "and, sorry",
  "B as in boy, sorry",
  "S as in, sorry",
  "fifteen, sorry, forty two, sorry",
  "fifteen, sorry, six, no, ninety, no, eleven, I mean",
]

// Whether the slip starts as more of a number that has got to a word.
fn carries_on(word: Str, slip: Str) -> Bool {
  is_scale = word is "hundred" | "thousand" | "million"
  match slip.split_in(ascii_set(" ,")).first() else "" {
    "five" => is_scale or word == "and" or tens.has(word)
    "fifteen" | "forty" => is_scale or word == "and"
    "thousand" => word != "and"
    "and" => is_scale
    else => false
  }
}

// After any other slip, it's enough that the number is found when nothing else fits.
test "a number is read as if a slip anywhere in it had never been said" (n: Sayable) {
  said = words_with_and(n)
  for at in 1..said.size {
    for slip in slips {
      transcript = "{said[..at].join(" ")} {slip}, {said[at..].join(" ")}"
      pattern = if carries_on(said[at - 1], slip) { `\d+` } else { "{n}" }
      expect (transcript, offers("{n}", transcript, pattern)) == (transcript, true)
    }
  }
}

test "any ending of a number may be mended to any other" {
  set_time_limit(120s)
  (head, round, pattern) =
    each(("three hundred and", 300, `\d{3}`), ("two thousand", 2000, `\d{4}`))
  for wrong in 1..100 {
    for right in 1..100 {
      said = "{head} {in_words(wrong)}, sorry, {in_words(right)}"
      expect offers("{round + right}", said, pattern)
    }
  }
}

test "a number may be joined across other corrections too" {
  expect offers("2005", "two hundred, sorry, thousand and fifteen, sorry, five", `\d{4}`)
  expect offers("105", "one hundred and fifteen, sorry, and five", `\d{3}`)
  expect offers("1057", "one hundred and fifteen six, sorry, five seven", `\d{4}`)
  expect offers("105", "the number one hundred and fifteen, sorry, five", `\d{3}`)
  expect offers("2424", "double twenty three, sorry, four", `\d{4}`)
}

test "a number is joined across two long slips, and a slip may have an earlier one inside it" {
  twice = "one hundred and forty two, sorry, fifty three, sorry,"
  expect codes("{twice} five", `10\d`) == "105"
  expect codes("{twice} sixty four, sorry, five", `10\d`) == "105"
  expect codes("{twice} sixty four, sorry, seventy six, sorry, five", `10\d`)
    == "(doesn't fit: five)"
}

test "only words that make one number are joined" {
  expect codes("one hundred and fifteen, sorry, two hundred", `\d+`) == "200"
  expect codes("twenty B, sorry, fifteen", `\d+`) == "2015"
  expect codes("twenty B, sorry, zero", `\d+`) == "200"
  expect codes("twenty B, sorry, three", `\d+`) == "203"
  expect codes("twenty B, start again, three", `\d+`) == "3"
  expect codes("twenty three, sorry, fifteen", `\d+`) == "15 2015"
}

test "a joined number has its own words behind it, and not the slip" {
  talk = start("one hundred and fifteen, sorry, five", `10\d`)
  expect behind(talk) == List.filled(3, "0:one hundred and five")
  expect roles(talk).ends_with("0:fifteen:taken_back 0:sorry:correction 0:five:spelling")
}
