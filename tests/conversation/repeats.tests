// Replies that say the whole code again.

import spelled { Conversation, Options, Shape }
import ../helpers { after, open, roles, start }

test "a repeat keeps the open codes that it can mean too" {
  talk = start("B as in Paul, oh, four", `[A-Z0-9]{3}`)
  expect open(talk) == "B04 BO4 P04 PO4"
  expect after(talk, "papa oh four") == "P04 PO4"
  expect after(talk, "papa zero four") == "P04"
  expect after(talk, "papa zero five") == "(no code)"
  expect after(talk, "B as in dog, the letter oh, four") == "BO4"
  expect after(talk, "papa zero five, sorry, four") == "P04"
}

test "one repeat settles a code among too many to list" {
  talk = start("oh ".repeat(40), `[A-Z0-9]{40}`)
  expect after(talk, "zero ".repeat(40)) == "0".repeat(40)
  expect after(talk, "zero ".repeat(39)) == "(no code)"

  half = talk.reply("oh zero ".repeat(20))
  expect half.open_codes() is :too_many(differences)
    and differences.map(each => each.position) == List.filled_by(20, index => 2 * index)
  expect after(half, "oscar oh ".repeat(20)) == "O0".repeat(20)
}

test "a repeat may confirm the only code, but not change it" {
  talk = start("one two", `\d+`)
  expect after(talk, "twelve") == "12"
  expect after(talk, "one three") == "(no code)"
  expect after(talk, "one") == "(no code)"
}

test "a repeat is read with the shape's whole words" {
  talk = Conversation.new("mary king at gmail dot com", Shape.email())
  expect after(talk, "m a r y k i n g at gmail dot com") == "maryking@gmail.com"
  expect after(talk, "banana") == "(no code)"
}

test "a reply that picks a choice is only an answer" {
  talk = start("B as in Paul, oh", `[A-Z0-9]+`, ["oh"])
  expect open(talk) == "B B0 BO P P0 PO"

  // As a repeat, this would leave just B.
  expect after(talk, "bravo") == "B B0 BO"
}

test "an unknown word is named even if the shape gives out before it" {
  talk = start("B as in Paul, oh, four", `[A-Z][A-Z0-9]{2}`)
  expect after(talk, "seven zero four four banana") == "(not understood: banana)"
  expect after(talk, "papa zero double") == "(not understood: double)"
  expect after(talk, "no, papa zero four") == "(not understood: no)"
  expect after(talk, "sorry, papa banana") == "(not understood: banana)"
}

test "a repeat's words are accounted for, and the characters keep theirs" {
  expect roles(start("K oh", `[A-Z0-9]+`, ["um"]).reply("kilo um one, no, zero"))
    == "0:K:spelling 0:oh:spelling 1:kilo:choosing 1:um:filler 1:one:taken_back 1:no:correction "
      + "1:zero:choosing"
}

test "repeats of a code that can be read in many ways don't pile up" {
  said = "oh, one, sorry, one, ".repeat(12)
  var talk = start(said, `[A-Z0-9]*[A-Z0-9]*`)
  first = talk.open_codes()
  for _ in 0..20 { talk = talk.reply(said) }
  expect first is :too_many(_) and talk.open_codes() == first
}

test "a repeat in which it's hard to tell how far each code has got doesn't take exponential time" {
  said = "oh ".repeat(16) + "zero " + "double oh ".repeat(16)
  talk = start(said, `[A-Z0-9]+`, ["oh"])
  expect talk.open_codes() is :too_many(_) and talk.reply(said).open_codes() == talk.open_codes()
}
