// A stretch that's said again, with its fixed marks only one of the times.

import spelled { Shape }
import ./helpers { all_codes, codes }
import ./talk { after, start }

const postcode = `[A-Z]{1,2}\d[A-Z0-9]? \d[A-Z]{2}`

fn offers(code: Str, transcript: Str, pattern: Str) -> Bool {
  all_codes(transcript, Shape.new(pattern)).has(code)
}

test "a code may be said again with a fixed mark only one of the times" {
  expect offers("M1 2AE", "M one space one A E, sorry, M one two A E", postcode)
  expect offers(
    "KH-570",
    "K H dash six seven zero, sorry, K H five seven zero",
    `[A-Z]{2,3}-\d{3,5}`,
  )
  expect codes("one two dash three four, sorry, one two three five", `\d{2}-\d{2}`) == "12-35"
  expect offers("4.63", "four dot six two, sorry, four six three", `\d+\.\d{2}`)
  expect offers("5.04", "seven zero four, sorry, five dot zero four", `\d+\.\d{2}`)
}

test "so may a repeat" {
  talk = start("M one one A E", postcode)
  expect after(talk, "M one space one A E, sorry, M one one A E") == "M1 1AE"
}
