// Corrections by place.

import spelled { Conversation, Options, Shape }
import ../helpers { after, behind, open, roles, start }

fn corrected(reply: Str) -> Text {
  after(start("K L four five six seven eight", `[A-Z]{2}\d{5}`, ["um"]), reply)
}

test corrected {
  "no, the second letter is M as in Mary"       => "KM45678"
  "the 2nd digit is oh"                         => "KL40678"
  "the last number is nine"                     => "KL45679"
  "Oh, sorry. The third character is, um, 1."   => "KL15678"
  "um, no, um, I mean the last letter is bravo" => "KB45678"
  "the second letter is M, sorry, N"            => "KN45678"
  "the second letter is B as in Paul"           => "KB45678 KP45678"
  "the second letter is L"                      => "KL45678"
  "the first character is five"                 => "(no code)"
  "the third letter is B"                       => "(no code)"
  "the first letter is lowercase B"             => "(no code)"
  "the second letter is banana"                 => "(not understood: banana)"
  "the second letter is M N"                    => "(not understood: N)"
  "the second letter is M please"               => "(not understood: please)"
  "the second letter is nothing"                => "(not understood: nothing)"
  "the second letter is"                        => "(not understood: is)"
  "no, the second thing is M"                   => "(not understood: thing)"
  "well, the second letter is M"                => "(not understood: well)"
}

test "a correction is applied to every open code, and gives each result once" {
  talk = start("B as in Paul, oh, four", `[A-Z0-9]{3}`)
  expect after(talk, "the first character is D") == "D04 DO4"
  expect after(talk, "the second letter is Q") == "BQ4 PQ4"
  expect after(talk, "the first digit is nine") == "B94 BO9 P94 PO9"
}

test "a slip in a correction doesn't make it an answer" {
  talk = start("B as in Paul, oh, four", `[A-Z0-9]{3}`)
  expect after(talk, "the last character is D, sorry, P") == "B0P BOP P0P POP"
  expect after(talk, "the last character is D, start again, P") == "P04 PO4"
}

test "a correction before the new character leaves the place standing" {
  talk = start("K, oh, four five", `[A-Z0-9]{4}`)
  expect open(talk) == "K045 KO45"
  expect after(talk, "the last digit is actually zero") == "K040 KO40"
  expect after(talk, "the last digit is, I mean, zero") == "K040 KO40"
  expect after(talk, "the last digit is actually nine") == "K049 KO49"
  expect after(talk, "the last digit is, start again, zero") == "K045"

  settled = talk.reply("the last digit is actually nine").reply("zero")
  expect behind(settled) == ["0:K", "0:oh", "0:four", "1:nine"]
  expect roles(settled)
    .contains("1:the:choosing 1:last:choosing 1:digit:choosing 1:is:choosing 1:actually:correction")

  lettered = `[A-Z]{2}\d{2}`
  expect after(start("K, B as in Paul, four five", lettered), "the first letter is, sorry, P")
    == "PB45 PP45"
  expect after(start("K M four five", lettered), "the last digit is actually nine") == "KM49"
}

test "a correction is refused while too many codes are open to list" {
  expect after(start("oh ".repeat(40), `[A-Z0-9]{40}`), "the first character is K") == "(refused)"

  talk = Conversation.new("oh oh", Shape.new(`[A-Z0-9]+`), Options { max_candidates: 2 })
  expect after(talk, "the last character is K") == "(refused)"
  expect after(talk.reply("zero"), "the last character is K") == "0K"
}

test "a correction may open too many codes to list" {
  talk = Conversation.new("oh one", Shape.new(`[A-Z0-9]+`), Options { max_candidates: 2 })
    .reply("the last character is oh")
  expect open(talk) == "(too many)"
  expect behind(talk.reply("oscar").reply("zero")) == ["0:oh", "1:oh"]
}

test "the new letter's case is settled as in a transcript, and the others keep theirs" {
  talk = start("a b, all caps", `[A-Za-z]+`)
  expect after(talk, "the second letter is C") == "Ac"
  expect after(talk, "the second letter is capital C") == "AC"
  expect after(start("one two", `[a-z]\d|[A-Z]\d|\d\d`), "the first digit is B") == "B2 b2"
}

test "a corrected address still has single dots" {
  talk = Conversation.new("jo at x dot com", Shape.email())
  expect after(talk, "the last letter is nancy") == "jo@x.con"
  expect after(talk, "the fourth letter is dot") == "(no code)"
}

test "a corrected character has the reply's words, and the others keep theirs" {
  talk = start("K L four five six seven eight", `[A-Z]{2}\d{5}`)
  expect behind(talk.reply("no, the second letter is M as in Mary"))
    == ["0:K", "1:M as in Mary", "0:four", "0:five", "0:six", "0:seven", "0:eight"]
}

test "words are only replaced once all their characters are" {
  once = start("double seven", `\d+`).reply("no, first digit is one")
  expect behind(once) == ["1:one", "0:double seven"]

  thrice = once.reply("last digit is two").reply("one two").reply("1st digit is three")
  expect open(thrice) == "32" and behind(thrice) == ["4:three", "2:two"]
  expect roles(thrice)
    == "0:double:replaced 0:seven:replaced "
      + "1:no:correction 1:first:choosing 1:digit:choosing 1:is:choosing 1:one:replaced "
      + "2:last:choosing 2:digit:choosing 2:is:choosing 2:two:spelling 3:one:choosing 3:two:choosing "
      + "4:1st:choosing 4:digit:choosing 4:is:choosing 4:three:spelling"
}

test "a reply that's both a correction and a repeat opens the codes of both" {
  talk = Conversation.new("first letter is B", Shape.new(`[a-z]+`, whole_words: true))
  expect open(talk) == "firstletterisb"

  both = talk.reply("first letter is B")
  expect open(both) == "birstletterisb firstletterisb"
  expect behind(both.reply("bravo"))[0] == "1:B"
  expect behind(both.reply("foxtrot"))[0] == "0:first"
}

test "\"nine, not eight\" replaces any one 8" {
  talk = start("eight one eight", `\d{3}`)
  expect after(talk, "nine, not eight") == "819 918"
  expect after(talk, "sorry, nine, not eight") == "819 918"
  expect after(talk, "nine, not seven") == "(no code)"
  expect after(talk, "B, not eight") == "(no code)"
  expect after(talk, "nine, not seven, sorry, one") == "898"

  settled = talk.reply("nine, not eight").reply("nine")
  expect open(settled) == "918" and behind(settled) == ["1:nine", "0:one", "0:eight"]
  expect roles(settled)
    == "0:eight:replaced 0:one:spelling 0:eight:spelling "
      + "1:nine:spelling 1:not:choosing 1:eight:choosing 2:nine:choosing"
}

test "it's an answer if both are choices, and otherwise a correction" {
  talk = start("eight one eight", `\d{3}`).reply("nine, not eight")
  expect after(talk, "nine, not eight") == "918"
  expect after(talk, "nine, not one") == "899 998"
  expect after(talk, "five, not eight") == "519 915"
  expect after(start("oh ".repeat(40), `[A-Z0-9]{40}`), "K, not zero") == "(refused)"
}

test "the old letter matches either case unless its case is said" {
  talk = start("capital b, b", `[A-Za-z]+`)
  expect after(talk, "D, not B") == "Bd db"
  expect after(talk, "D, not capital B") == "db"
  expect after(talk, "capital D, not lowercase B") == "BD"
}

test "a correction with \"not\" has to change the character" {
  talk = start("zero, oscar", `[A-Z0-9]+`)
  expect after(talk, "oh, not zero") == "OO"
  expect after(talk, "zero, not oh") == "00"
  expect after(talk, "zero, not zero") == "(no code)"
  expect after(start("capital b, b", `[A-Za-z]+`), "capital B, not B") == "BB"
  expect after(start("capital b, b", `[A-Za-z]+`), "B, not B") == "bb"
}

test "a name in an address isn't taken for its initial" {
  talk = Conversation.new("tom at x dot org", Shape.email())
  expect after(talk, "john, not tom") == "(no code)"
  expect after(talk, "D as in david, not tango") == "dom@x.org"
}

test "a reply with \"not\" may be a repeat too" {
  talk = start("nine eight", `\d+`, ["not"])
  expect after(talk, "nine, not eight") == "98 99"
}

test "a corrected letter has the words that gave it its case" {
  talk = start("one", `[A-Za-z0-9]`).reply("capital a, sorry, b, not one")
  expect open(talk) == "B b"
  expect behind(talk.reply("capital")) == ["1:capital b"]
  expect behind(talk.reply("lowercase")) == ["1:b"]
}

test "a code that's made from several has the other words of the first" {
  talk = start("oh one one", `[A-Z0-9]+`).reply("two, not one")
  expect open(talk) == "012 021 O12 O21"
  expect behind(talk.reply("two, not one").reply("zero")) == ["0:oh", "2:two", "1:two"]
}
