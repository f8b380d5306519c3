// Feeds `parse` words of every kind in any order. It checks each candidate itself, and panics if
// one leaves a word out.

import spelled { Candidate, Fillers, Options, Shape }
import ../helpers { candidates_in }

const pool: List<Text> = """
  a B oh O you see bravo mike john x-ray 7 three for twenty twenty-three twelve hundred thousand and
  double triple u sevens capital lowercase letter number the all caps all-caps as in like dash at dot
  sign - @ AB-1 AT NO B.A. 123 smith zoë um UM know I mean sorry no wait start again scratch-that
  """.words()
  .map(word => copy word)

type Pick = Int where 0 <= it < 1000
type Picks = List<Pick> where it.size <= 10

fn parse_with_fillers(transcript: Str, shape: Shape) -> List<Candidate> {
  fillers = Fillers.new(["um", "like", "oh", "you know", "I see", "no", "and", "the", "-"])
  parsed = spelled.parse(transcript, shape, Options { fillers }) catch _ { return [] }
  candidates_in(parsed) else []
}

test "any jumble of words gives sound candidates, each once" (picks: Picks, whole_words: Bool) {
  transcript = picks.map(pick => pool[pick % pool.size]).join(" ")
  for pattern in [`.*`, `.{2}`, `.{4}`, `[A-Z]*\d*`, `.?-.*`] {
    found = parse_with_fillers(transcript, Shape.new(pattern, whole_words))
    expect every i in 1..found.size { found[i - 1].text < found[i].text }
    for candidate in found {
      behind =
        candidate.characters.flat_map(character => character.words.first_items(1).map(word => word))
      expect behind.is_sorted()
    }
  }
}

// Most jumbles mean nothing as a whole, so this tries every stretch of one.
test "the words behind some characters spell them when said alone" (
  picks: Picks,
  whole_words: Bool,
) {
  said = picks.map(pick => pool[pick % pool.size])
  for from in 0..said.size {
    for to in from + 1..=said.size {
      for candidate in parse_with_fillers(said[from..to].join(" "), Shape.new(`.*`, whole_words))
          .first_items(8) {
        expect_words_to_spell(candidate, whole_words)
      }
    }
  }
}

fn expect_words_to_spell(candidate: Candidate, whole_words: Bool) {
  var position: Size = 0
  for run in candidate.characters.chunks_by(character => character.words[..]) {
    spelled_there = candidate.text[position..position + run.size].lower_ascii()
    behind = candidate.words_behind(position)
    position += run.size

    // These are only whole words before an ordinary one, so they're said with one.
    needs_word =
      whole_words and behind.words().last() is some("double" | "triple" | "capital" | "lowercase")
    next = if needs_word { "smith" } else { "" }

    // A correction may have taken back the end of the phrase.
    later = candidate.roles[run[0].words[run[0].words.size - 1] + 1..]
    may_be_cut = later.first_where(role => role is not :filler | :taken_back) == :correction
    alone = [false, whole_words].flat_map(
      whole => parse_with_fillers("{behind} {next}", Shape.new(`.*`, whole))
    )
    expect alone.any(each => {
      text = each.text.lower_ascii()
      text == spelled_there + next or (may_be_cut and text.starts_with(spelled_there))
    })
  }
}

test "any jumble of words gives sound addresses" (picks: Picks) {
  transcript =
    picks.map(pick => if pick % 3 == 0 { "dot" } else { pool[pick % pool.size] }).join(" ")
  found = parse_with_fillers("a {transcript} at x dot com", Shape.email())
  expect found.all(candidate => not candidate.text.contains(".."))
}

// These words often combine, so that fillers overlap clues, corrections and each other.
const clashing: List<Text> = [
  "U", "S", "oh", "one", "as in", "for", "like", "um", "you", "know", "no", "NO", "sorry", "WAIT",
  "start again", "double", "all caps", "uniform", "okay", "sevens",
]

test "any fillers can be declared among words that they clash with" (
  picks: Picks,
  declared: List<(Pick, Pick?)>,
  whole_words: Bool,
) {
  transcript = picks.map(pick => clashing[pick % clashing.size]).join(" ")
  var names: List<Text> = ["um"]
  for (first, second) in declared {
    name = clashing[first % clashing.size]
      + if second is some(pick) { " {clashing[pick % clashing.size]}" } else { "" }
    _ = Fillers.new([name]) catch _ { continue }
    names.push(name)
  }

  for pattern in [`.*`, `.{2}`] {
    shape = Shape.new(pattern, whole_words)
    parsed = spelled.parse(transcript, shape, Options { fillers: Fillers.new(names) }) catch _ {
      continue
    }

    if parsed is :one(only) { expect shape.fits(only.text) }
  }
}

test "any text can be given as a transcript or a pattern" (transcript: Text, pattern: Text) {
  shape = Shape.new(pattern) catch _ { Shape.email() }
  expect parse_with_fillers(transcript, shape).all(candidate => shape.fits(candidate.text))
}

test "a sample with every kind of phrase" {
  said =
    "Um, capital B as in boy, double-oh, AB-1, a hundred and two, no, three, dot, all lowercase."
  expect spelled.parse(said, Shape.new(`B\d\d[a-z]+\d{4}\.`), Options {
    fillers: Fillers.new(["um"]),
  }) is :one(only) and only.text == "B00ab1103."
}
