import ./helpers { codes, sources }
import ./talk { after, start }

test "the shape decides whether twenty three is 23 or 203" {
  expect codes("twenty three", `\d{2}`) == "23"
  expect codes("twenty three", `\d{3}`) == "203"
  expect codes("twenty-three", `\d+`) == "203 23"
  expect codes("twenty three forty five", `\d{5}`) == "20345 23405"
}

test codes {
  "nineteen eighty four", `\d{4}`      => "1984"
  "nineteen-oh-five", `\d+`            => "1905"
  "ten four", `\d+`                    => "104"
  "twenty zero", `\d+`                 => "200"
  "twenty ten", `\d+`                  => "2010"
  "one thousand ten hundred", `\d+`    => "10001000"
  "ten hundred thousand", `\d+`        => "(not understood: thousand)"
  "twenty twelve", `\d+`               => "2012"
  "forty to", `\d{2}`                  => "42"
  "oh eight hundred", `\d+`            => "0800"
  "one hundred five", `\d+`            => "1005 105"
  "one hundred and five", `\d+`        => "105"
  "a hundred and twelve", `\w+`        => "112"
  "twelve hundred thirty", `\d{4}`     => "1230"
  "two hundred three hundred", `\d+`   => "200300"
  "two thousand nineteen", `\d+`       => "200019 2019"
  "two thousand twelve hundred", `\d+` => "20001200"
  "nine hundred ninety nine thousand nine hundred and ninety nine", `\d{6}` => "999999"
  "three million and one", `\d+`       => "3000001"
  "five and six", `\d+`                => "(not understood: and)"
  "hundred", `\d+`                     => "(not understood: hundred)"
}

test "a number's words are behind each of its digits" {
  expect sources("twenty three", `\d{2}`) == ["twenty three", "twenty three"]
  expect sources("twenty three", `\d{3}`) == ["twenty", "twenty", "three"]
}

test "what a correction leaves of a number may join what follows" {
  expect codes("one hundred and fifteen, sorry, five", `\d{3}`) == "105 115"
  expect codes("two hundred and forty, sorry, four", `\d{3}`) == "204 244"
  expect codes("two thousand and nineteen, sorry, nine", `\d{4}`) == "2009 2019"
  expect codes("two thousand five hundred, sorry, fifty", `\d{4}`).words().has("2050")
  expect after(start("105", `\d{3}`), "one hundred and fifteen, sorry, five") == "105"
}

const small: List<Text> = [
  "", "one", "two", "three", "four", "five", "six", "seven", "eight", "nine", "ten", "eleven",
  "twelve", "thirteen", "fourteen", "fifteen", "sixteen", "seventeen", "eighteen", "nineteen",
]

const tens: List<Text> = [
  "twenty", "thirty", "forty", "fifty", "sixty", "seventy", "eighty", "ninety",
]

fn in_words(n: Int) -> Text {
  if n < 20 { return small[n] }
  if n < 100 { return "{tens[n / 10 - 2]} {small[n % 10]}" }
  if n < 1000 { return "{small[n / 100]} hundred {in_words(n % 100)}" }
  if n < 1_000_000 { return "{in_words(n / 1000)} thousand {in_words(n % 1000)}" }
  "{in_words(n / 1_000_000)} million {in_words(n % 1_000_000)}"
}

type Sayable = Int where 1 <= it < 1_000_000_000

test "a number said in full is the only code of its length" (n: Sayable) {
  expect codes(in_words(n), "\\d\{{"{n}".size}}") == "{n}"
}

test "every number up to 1,100 is read" {
  for n in 1..=1100 { expect codes(in_words(n), "\\d\{{"{n}".size}}") == "{n}" }
}
