// Gives conversations every choice's words, and jumbles of words of every kind. `open_codes` checks
// each candidate itself, and panics if one leaves a word out.

import spelled { Conversation, Fillers, Options, Shape }
import ../helpers { after, candidates_in, open, start }
import ../../src/questions
import ../../src/differences { Difference }
import ../../src/replies
import ../../src/words

// Whatever a caller might declare that comes near the words of a reply.
const awkward: List<Text> = [
  "nothing", "not", "no", "oh", "a", "b", "x", "the", "is", "letter", "the letter", "first", "like",
  "nothing much", "as in the", "sorry", "um",
]

test "the words for a choice pick that choice alone, among any others" {
  fillers = Fillers.new(each<List<Text>>([], awkward))
  shape = Shape.new(each(`.*`, `[^a-z]*`, `[^A-Z]*`), whole_words: each(false, true))
  characters = List.filled_by(95, index => Char(u8(32 + index))).filter(c => shape.fits("{c}"))
  question =
    questions.about(Difference { position: 0, choices: characters, can_be_absent: true }, "", shape)
  choices = question.choices.map(choice => choice.character)
  for choice in question.choices {
    heard = replies.read(words.split(choice.words), fillers, shape.takes_whole_words, choices)
    expect heard.answers.map(answer => answer.choice) == [choice.character]
  }
}

const pool: List<Text> = [
  "B",
  "oh",
  "zero",
  "two",
  "twenty",
  "double",
  "capital",
  "the letter",
  "the",
  "first",
  "last",
  "letter",
  "digit",
  "is",
  "the last character is",
  "not",
  "not",
  "no",
  "sorry",
  "start again",
  "nothing",
  "um",
  "as in",
  "for",
  "mary",
  "B2",
  "all caps",
  "NO",
  "banana",
]

type Index = Int where 0 <= it < pool.size
type Jumble = List<Index> where it.size <= 6
type Jumbles = List<Jumble> where it.size <= 12

test "any jumble of words leaves sound codes" (
  jumbles: Jumbles,
  whole_words: Bool,
  has_awkward_fillers: Bool,
) {
  shape = Shape.new(`[A-Za-z0-9]*`, whole_words)
  options = Options { fillers: Fillers.new(if has_awkward_fillers { awkward } else { ["um"] }) }
  var talk = Conversation.new("B as in Paul, oh, twenty two", shape, options)
  for jumble in jumbles {
    said = jumble.map(index => pool[index])
    for from in 0..said.size {
      before = candidates_in(talk.open_codes()) else []
      talk = talk.reply(said[from..].join(" ")) catch _ { continue }
      for candidate in candidates_in(talk.open_codes()) else [] {
        expect shape.fits(candidate.text)
        expect before.is_empty() or before.any(earlier => are_near(earlier.text, candidate.text))
      }
    }
  }
}

fn are_near(a: Str, b: Str) -> Bool {
  a.size == b.size and List.filled_by(a.size, at => a[at] != b[at]).count(differs => differs) <= 1
}

test "an unknown word anywhere in a reply is refused, and a declared one is skipped" {
  reply = each(
    "zero",
    "capital B",
    "nothing",
    "B not P",
    "no nine not four",
    "bravo oh four",
    "sorry the second character is nine",
  )
    .words()
    .list()
  plain = start("B as in Paul, oh, four", `[A-Z0-9]{3}`)
  declared = start("B as in Paul, oh, four", `[A-Z0-9]{3}`, ["banana"])
  for at in 0..=reply.size {
    padded = "{reply[..at].join(" ")} banana {reply[at..].join(" ")}"
    expect after(declared, padded) == after(plain, reply.join(" "))

    // A correction takes it back, but then a place is too late to begin the reply.
    expect after(plain, padded) == match reply.get(at) {
      some("no") => after(plain, reply.join(" "))
      some("sorry") => "(not understood: the)"
      else => "(not understood: banana)"
    }
  }
}

test "any text can be given as a reply" (reply: Text) {
  talk = Conversation.new("mary king at gmail dot com", Shape.email())
  next = talk.reply(reply) catch _ { return }
  found = candidates_in(next.open_codes()) else []
  expect found.all(candidate => Shape.email().fits(candidate.text))
}

test "a sample with every kind of reply" {
  talk = start("B as in Paul, oh, twenty three", `[A-Z0-9]{4,5}`, ["um"])
    .reply("Um, papa, not bravo.")
    .reply("P, oh, two, three")
    .reply("No, the last digit is four, sorry, five.")
    .reply("nine, not two")
  expect open(talk) == "P095 PO95"
}
