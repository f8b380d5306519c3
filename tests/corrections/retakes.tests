// A stretch that's said again, with its fixed marks only one of the times.

import spelled { Shape }
import ../helpers { after, all_codes, codes, offers, start }

const postcode = `[A-Z]{1,2}\d[A-Z0-9]? \d[A-Z]{2}`

test "a code may be said again with a fixed mark only one of the times" {
  expect offers("M1 2AE", "M one space one A E, sorry, M one two A E", postcode)
  expect offers(
    "KH-570",
    "K H dash six seven zero, sorry, K H five seven zero",
    `[A-Z]{2,3}-\d{3,5}`,
  )
  expect codes("one two dash three four, sorry, one two three five", `\d{2}-\d{2}`) == "12-35"
  expect offers("4.63", "four dot six two, sorry, four six three", `\d+\.\d{2}`)
  expect offers("5.04", "seven zero four, sorry, five dot zero four", `\d+\.\d{2}`)
}

test "so may a repeat" {
  talk = start("M one one A E", postcode)
  expect after(talk, "M one space one A E, sorry, M one one A E") == "M1 1AE"
}

// Under a shape of fixed length, the amount that's taken back would follow from the length.
table Sample | code: Str   | pattern: Str {
  price      | "127.04"    | `\d+\.\d{2}`
  halves     | "121-312"   | `\d+-\d+`
  date       | "1/12/21"   | `\d{1,2}/\d{1,2}/\d{2,4}`
  version    | "12.3.1.41" | `\d+\.\d+\.\d+\.\d+`
  phone      | "(12) 3-13" | `\(\d+\) \d+-\d+`
}

const digit_names: List<Text> = [
  "zero", "one", "two", "three", "four", "five", "six", "seven", "eight", "nine",
]

// None of these is just what `speak` says, so marks may be filled in.
table mark_name(mark: u8) -> Str {
  '.'  => "point"
  '-'  => "hyphen"
  '/'  => "stroke"
  '('  => "open paren"
  ')'  => "close paren"
  else => "space"
}

fn aloud(text: Str) -> Text {
  text.bytes.map(c => if c.is_digit() { digit_names[c - '0'] } else { mark_name(c) }).join(" ")
}

fn unmarked(text: Str) -> Text { text.bytes.filter(c => c.is_digit()).utf8_lossy() }

// The speaker says `lead` and `wrong`, and then `right` and `rest`.
data Retake { lead: Text, wrong: Text, right: Text, rest: Text }

// Each stretch of a code that has a mark, with each of its digits wrong in each of a few ways.
fn retakes_of(code: Str) -> List<Retake> {
  var found = List<Retake>()
  for from in 0..code.size {
    for to in from + 1..=code.size {
      right = code[from..to]
      if unmarked(right) == right { continue }
      for at, c in right.bytes {
        for slip in "129".char_list() {
          if not c.is_digit() or Char(c) == slip { continue }
          wrong = "{right[..at]}{slip}{right[at + 1..]}"
          found.push(Retake { lead: code[..from], wrong, right, rest: code[to..] })
        }
      }
    }
  }

  found
}

// The transcripts with the marks of the stretch both times, only the first and only the second.
fn Retake.transcripts(self, first: fn(Str) -> Text, second: fn(Str) -> Text) -> List<Text> {
  sayings: List<(Text, Text)> = [
    (@wrong, @right),
    (@wrong, unmarked(@right)),
    (unmarked(@wrong), @right),
  ]

  sayings.map(((wrong, right)) => {
    "{aloud(@lead)} {first(wrong)}, sorry, {second(right)} {aloud(@rest)}"
  })
}

test "the code that was meant is offered, whichever time the marks of a stretch are said" {
  sample = each(Sample.all)
  for retake in retakes_of(sample.code) {
    for said in retake.transcripts(aloud, aloud) {
      expect (said, offers(sample.code, said, sample.pattern)) == (said, true)
    }
  }
}

fn written(text: Str) -> Text { copy text }

test "every code that's offered with the marks said both times is offered with them said once" {
  sample = each(Sample.all)
  shape = Shape.new(sample.pattern)
  for retake in retakes_of(sample.code) {
    // A mark at an end of a stretch may as well be outside it.
    if not retake.right[0].is_digit() or not retake.right[retake.right.size - 1].is_digit() {
      continue
    }

    var styles: List<List<Text>> = [retake.transcripts(aloud, aloud)]
    if sample is :price | :date | :version {
      styles.push(retake.transcripts(aloud, written))
      styles.push(retake.transcripts(written, aloud))
    }

    for transcripts in styles {
      both = all_codes(transcripts[0], shape)
      for said in transcripts[1..] {
        once = all_codes(said, shape)
        expect (said, both.filter(code => not once.has(code))) == (said, [])
      }
    }
  }
}

test "a stretch may be said again with several digits changed, or with one more or fewer" {
  price = `\d+\.\d{2}`
  expect offers("5.06", "seven zero four, sorry, five dot zero six", price)
  expect offers("5.06", "seven dot zero four, sorry, five zero six", price)
  expect offers("5.12", "seven twelve, sorry, five dot one two", price)
  expect offers("7.04", "seventeen oh four, sorry, 7.04", price)
  expect offers("17.04", "one dot zero four, sorry, one seven zero four", price)
  expect offers("12.35", each("12.34, sorry, 235", "1234, sorry, 2.35"), price)
  expect offers("37.16", "seven one six, sorry, three seven point one six", price)
  expect offers("KH-57", "K H dash six seven, sorry, 57", `[A-Z]{2}-\d{2,4}`)
}

test codes {
  // The marks are said both times, or nothing is said again.
  "four dot six two, sorry, four dot six three", `\d+\.\d{2}`                 => "4.63"
  "one two three, sorry, four dot five six", `\d+\.\d{2}`                     => "124.56"
  "one dash two three, sorry, four dash five six", `\d+-\d+-\d+`              => "1-24-56"
  "one two dash three four, sorry, one two dash three five", `\d+-\d+`        => "12-35"

  // The mark is said only the first time, after a word for two digits.
  "ten colon one five, sorry, ten one six", `\d{2}:\d{2}`                     => "10:16"

  // "two dash one" is nearly said again without its dash, but the whole code has it both times.
  "three one two dash one, sorry, two one two dash one", `\d+-\d+`            => "212-1 31212-1 312212-1"

  // The 1 of the next group doesn't make "556 dash 1" a retake of "five five one".
  "four five five one, sorry, 556 dash 1234", `\d{3}-\d{4}|\d{3}-\d{3}-\d{4}` => "455-556-1234"

  // This dot is no fixed mark.
  "four dot six two, sorry, four six three", `[\d.]+`                         => "4.463 4.6463"
}
