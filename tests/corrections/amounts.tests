// Examples of each amount that a correction such as "sorry" may take back.

import spelled { Fillers, Options, Shape }
import ../helpers { addresses, after, codes, offers, outcome, start }

test "a correction takes back the last thing said" {
  expect codes("one two three, sorry, seven", `\d+`) == "127"
  expect codes("A, B as in boy, no wait, I mean D", `[A-Z]+`) == "AD"
  expect codes("one two sorry three sorry four", `\d+`) == "14"
  expect codes("one double seven, make that double eight", `\d+`) == "188"
  expect codes("double, sorry, triple two", `\d+`) == "222"
  expect codes("one flurb sorry two", `\d+`) == "12"
  expect codes("one, B as in, sorry, D as in dog", `\d[A-Z]`) == "1D"
  expect codes("one, B as in, sorry, D as in dog", `\w+`) == "1bd 1d"
  expect addresses("s m i t g, sorry, h at gmail dot com") == "smith@gmail.com"
  expect addresses("smyth, sorry, smith at gmail dot com") == "smith@gmail.com"
}

test "a phrase that was broken off may be taken back whole" {
  expect codes("B for, sorry, D for dog", `[A-Z]+`) == "BD D"
  expect codes("B as, sorry, D", `[A-Z]+`) == "BD D"
  expect codes("capital B as in, sorry, capital D as in dog", `[A-Z]+`) == "BD D"
  expect codes("one hundred and, sorry, two hundred", `\d{3}|\d{6}`) == "100200 200"

  // Neither of these could have had a clue.
  expect codes("one for, sorry, five", `\d+`) == "15"
  expect codes("bravo for, sorry, five", `\w+`) == "b5"
}

test "a correction that starts with the letter needn't be its clue" {
  expect codes("S as in, sorry, F as in Frank", `[A-Z]+`) == "F SF"
  expect codes("N as in, no, M as in Mike", `[A-Z]`) == "M"
  expect codes("A B S as in, sorry, A B F", `[A-Z]{3}`) == "ABF"
  expect codes("A B S as in, start again, D", `[A-Z]+`) == "ABSD D"
  expect codes("A, start again, B S as in, sorry, A F", `[A-Z]+`) == "AF BAF BSAF"
  expect codes("A, start again, B S as in, sorry, AF", `[A-Z]+`) == "BAF BSAF"
  expect codes("A B S as in, sorry, D E", `[A-Z]+`) == "ABDE ABSDE ADE"
  expect codes("S as in sorry", `[A-Z]*`) == "S"

  :one(only) = spelled.parse("I as in, I mean, Y", Shape.new(`[A-Z]`)) else panic("one fits")
  expect only.roles == [:taken_back, :taken_back, :taken_back, :correction, :correction, :spelling]
}

test "the shape decides how much of a phrase is taken back" {
  expect codes("twenty three sorry four", `\d+`) == "204 24 4"
  expect codes("twenty three sorry twenty four", `\d\d`) == "24"
  expect codes("double seven sorry eight", `\d+`) == "78 8 88"
  expect codes("double one two three sorry four", `\d+`) == "1124"
  expect codes("capital B sorry C sorry D", `\w`) == "D d"
  expect codes("AB123, sorry, four", `[A-Z]{2}\d+`) == "AB124"
  expect codes("AB123, sorry, four five", `[A-Z]{2}\d{3}`) == "AB145"
}

test "the end of a word may be mended one character at a time" {
  expect codes(each("12345, sorry, four six", "12345, sorry, 4 6"), `\d{5,6}`) == "123446 12346"
  expect codes("AB123, sorry, four five", `[A-Z]{2}\d{3,4}`) == "AB1245 AB145"
  expect addresses("peterson, sorry, e n at gmail dot com")
    == "en@gmail.com petersen@gmail.com petersoen@gmail.com"
  expect addresses("smith, sorry, king at gmail dot com") == "king@gmail.com"
  expect after(start("12346", `\d{5,6}`), "12345, sorry, four six") == "12346"
}

test "a word that may be a letter counts as one in every reading" {
  expect addresses("smith, sorry, mike at gmail dot com")
    == "m@gmail.com mike@gmail.com smitm@gmail.com smitmike@gmail.com"
}

test "a modifier may outlast whatever phrase is taken back" {
  expect codes("double seven, oh sorry, eight", `\d\d`) == "78 88"
  expect codes("capital B, oh no, D", `\w`) == "D d"
  expect codes("capital B as in, sorry, D as in dog", `\w`) == "D d"
  expect codes("capital S as in, sorry, F", `\w`) == "F f"
  expect codes("double twenty three, sorry, forty five", `4545`) == "4545"
}

test "it may take back more if that's said again" {
  expect codes("one two three sorry one two four", `\d+`) == "1124 12124 124"
  expect codes("one two three sorry 124", `\d+`) == "12124 124"
  expect codes("one two three sorry 124", `\d{3}`) == "124"
  expect addresses("b e n, sorry, k e n at x dot com") == "beken@x.com bken@x.com ken@x.com"
  expect codes("one two three sorry four sorry two five", `\d{3}`) == "125"
  expect codes("B two hundred, sorry, D two hundred", `[A-Z]+\d+`) == "BD200 D200"
  expect codes("B three sevens, sorry, D three sevens", `[A-Z]+\d+`) == "BD777 D777"
}

test "a mark that's said again may be doubled" {
  expect codes("A dash five sorry dash six", `.+`) == "a--6 a-6"
  expect offers("@@7", "oh, oh no, at, x-ray, oh no, at, seven", `.{3}`)
}

test "it may take back as many phrases as follow it" {
  said = "one two three, sorry, four five"
  expect codes(said, each(`\d{3,4}`, `\d+`)) == "1245 145"
  expect codes(said, `\d{3}`) == "145"
  expect codes(said, `\d{4}`) == "1245"
  expect codes("one two three, sorry, four", `\d+`) == "124"
  expect spelled.parse(said, Shape.new(`\d{3,4}`)) is :several(_, differences)
    and differences.map(each => each.position) == [1, 2, 3]
  expect addresses("b e n, sorry, g l e n at gmail dot com")
    == "beglen@gmail.com bglen@gmail.com glen@gmail.com"
}

test "a mark ends the count on either side" {
  expect addresses("s m i t g, sorry, h at gmail dot com") == "smith@gmail.com"
  expect addresses("john dot s n, sorry, m i t h at gmail dot com")
    == "john.mith@gmail.com john.smith@gmail.com"
}

test "a phrase counts once, and a filler not at all" {
  expect codes("one two three, sorry, double four", `\d+`) == "1244"
  expect codes("one two three, sorry, four hundred and five", `\d+`) == "12405"
  expect codes("nine, one, two hundred, zero, sorry, four five", `\d+`) == "9120045 9145"
  expect codes("one two flurb, sorry, four five", `\d+`) == "1245 145"
  expect codes("one two B for, sorry, four five", `\w+`) == "1245 12b45 145"
  expect codes("one two three, sorry, four B as in, sorry, five", `\d+`) == "1245 145"

  options = Options { fillers: Fillers.new(["um", "oh", "big"]) }
  expect outcome("one two three, sorry, um, big, four", Shape.new(`\d+`), options) == "124"
  expect outcome("one two oh three, sorry, four five", Shape.new(`\d+`), options)
    == "12045 1245 145"
}

test "words that can be counted in several ways are counted generously" {
  expect codes("one two three, sorry, forty five", `\d+`) == "12405 1245 1405 145"
  expect addresses("b e n, sorry, rock star at x dot com") == "berockstar@x.com brockstar@x.com"
}

test "a mark inside a written word ends the count too" {
  expect addresses("b e n, sorry, k y@x dot com") == "beky@x.com bky@x.com"
  expect addresses("s m i t g, sorry, h @x.com") == "smith@x.com"
  expect addresses("jo.ann smith, sorry, lee jones at x dot com") == "jo.annleejones@x.com"
  expect addresses("o'brien p, sorry, lee j at x dot com") == "leej@x.com o'brienleej@x.com"
}

test "a counted amount doesn't displace one that's offered when no usual one fits" {
  expect codes("one two three four five, sorry, double six, seven", `\d{5,6}`) == "123667 12667"
}

test "it takes back some other amount only if no usual one fits" {
  expect codes("one two three sorry 45", `\d+`) == "1245"
  expect codes("one two three sorry 45", `\d{3}`) == "145"
}

test "it reaches past an earlier correction" {
  expect codes("one two three, sorry, four, sorry, one two five", `\d+`) == "1125 12125 125"
  expect offers("125", "one two three, sorry, four, sorry, 125", `.+`)
  expect offers("678", "one two three, sorry, four five, sorry, six seven eight", `.+`)
  expect offers("1567", "one two, sorry, dash, S as in, sorry, 1567", `.+`)
  expect offers("1s567", "one S as in, sorry, dash, N as in, no, S567", `.+`)
}

test "it doesn't reach past two" {
  expect not offers("789", "one two three, sorry, four, sorry, five, sorry, seven eight nine", `.+`)
  expect not offers("156789", "one dash S as in, sorry, N as in, no, 156789", `.+`)
}

test "the count stops at the next correction, even if a modifier outlasts that" {
  expect codes("one two three four, sorry, double five, sorry, six seven eight", `\d+`)
    == "1235678 1236678 123678 12678 1678"
  expect codes("one double flurb, sorry, six seven eight", `\d+`) == "16678 1678 678"
}

test "it doesn't cut a long code down to fit" {
  expect codes("one two three four five sorry six", `\d{3}`) == "(doesn't fit: four)"
  expect codes("12345 sorry six", `\d{3}`) == "(too short)"
}

test "the oh of oh sorry may be an exclamation" {
  expect codes("one two oh sorry three", `\d+`) == "123 13"
  expect codes("one two zero sorry three", `\d+`) == "123"

  // Here it's all that there is to take back.
  expect codes("one two three sorry oh sorry four", `\d+`) == "124"
  expect codes("double one sorry oh sorry four", `\d+`) == "04 14 4 44"
}

test "starting again takes back everything" {
  expect codes("one two sorry three four, no, let me start again, five", `\d+`) == "5"
  expect codes("one start over two three sorry four", `\d+`) == "24"
}

test "a correction needs something before it and after it" {
  expect codes("sorry, seven", `\d`) == "(not understood: sorry)"
  expect codes("seven, sorry", `\d*`) == "(not understood: sorry)"
  expect codes("sorry", `\d*`) == "(not understood: sorry)"
}

test "some corrections are also words, or fillers" {
  expect addresses("no reply at x dot no") == "noreply@x.no"
  expect codes("S as in sorry, NO 1", `[A-Z]+\d`) == "NO1 SNO1"
  options = Options { fillers: Fillers.new(["sorry"]) }
  expect outcome("sorry, one two sorry three", Shape.new(`\d+`), options) == "123 13"
}

test "a correction's word in capitals may be letters, even beside another correction" {
  expect codes("A NO, sorry, ND 1", `[A-Z]{3}\d`) == "AND1"
  expect codes("ND, sorry, NO 1", `[A-Z]*\d`) == "1 N1 NO1"
  expect codes("1 NO NO 2", `.{6}`) == "1nono2"
  expect codes("NO 1, sorry, NO 2", `[A-Z]{2}\d`) == "NO2"
  expect codes("one two, NO, sorry, three", `\d+`) == "123 13"
  expect codes("double seven, NO WAIT, eight", `88`) == "88"
  expect codes("one, start again, NO 1, sorry, NO 2", `[A-Z]{2}\d`) == "NO2"
  expect codes("one, NO, start again, NO 5", `[A-Z]*\d`) == "5 NO5"
}

test "what was taken back is accounted for" {
  options = Options { fillers: Fillers.new(["um"]) }
  :one(only) =
    spelled.parse("double six, um, I mean seven", Shape.new(`77`), options) else panic("one fits")
  expect only.roles == [:spelling, :taken_back, :filler, :correction, :correction, :spelling]
  expect only.words_behind(1) == "double seven"
}
