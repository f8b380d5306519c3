// A reply that names a place changes the character there, or else fails. Whatever the speaker says
// around the place, it's never about another position.

import spelled { Conversation }
import ../helpers { after, open, start }

// Each has a question that "zero" or "the letter" would answer.
fn talks() -> List<Conversation> {
  [
    start("K, oh, four five", `[A-Z0-9]{4}`, ["um"]),
    start("four oh", `[A-Z0-9]+`, ["um"]),
    start("oh", `[A-Z0-9]+`, ["um"]),
    start("five oh oh", `[A-Z0-9]{1,3}`, ["um", "oh", "actually"]),
  ]
}

const places: List<Text> = [
  "the last digit is",
  "first letter is",
  "the, um, 2nd character is",
  "the fourth character is",
]

const corrections: List<Text> = [
  "actually",
  "sorry",
  "I mean",
  "no",
  "no, wait",
  "oh, sorry",
  "um, or rather, um",
  "NO",
  "sorry, flurb, sorry",
  "B, sorry",
  "sorry, B, oops",
  "flurb as in, sorry",
]

const characters: List<Text> = ["zero", "oh", "nine", "O as in oscar", "B as in Paul"]

fn fails_on(talk: Conversation, reply: Str) -> Bool { after(talk, reply).starts_with("(") }

test "a correction after a place makes no difference to the codes" {
  place = each(places)
  lead = each("", "no, ", "start again, ")
  for talk in talks() {
    for character in characters {
      plain = after(talk, "{lead}{place} {character}")
      for correction in corrections {
        reply = "{lead}{place} {correction}, {character}"
        expect (open(talk), reply, after(talk, reply)) == (open(talk), reply, plain)
      }
    }
  }
}

test "a place that's followed by no one character is neither an answer nor about another place" {
  place = each(places)
  rest = each("the letter", "capital", "nothing", "zero, not oh", "nine, not four")
  for talk in talks() {
    for correction in corrections {
      reply = "{place} {correction}, {rest}"
      expect fails_on(talk, reply)
    }
  }
}

test "a place that comes too late in a reply doesn't make it an answer" {
  talk = start("K, oh, four five", `[A-Z0-9]{4}`, ["um"])
  lead = each("well,", "I said", "well, start again,", "the first letter is, sorry,")
  for place in places {
    expect fails_on(talk, "{lead} {place} {each("actually zero", "actually nine, not four")}")
  }
}

test "starting again takes back the place" {
  place = each(places)
  restart = each("start again", "sorry, let me start over", "B, start again, no")
  for talk in talks() {
    for character in characters {
      expect after(talk, "{place} {restart}, {character}") == after(talk, character)
    }
  }
}
