// Compares whole conversations with a slow model that keeps a plain list of the open codes. The
// model is written from README.md and NOTES.md. It leaves whole transcripts to `parse`, which
// parse/model.tests checks, and uses nothing else of the package's but `fits`.

import spelled { Conversation, Difference, Options, Shape }
import ../helpers { all_codes }

// A way to say one character. Each reading has the characters that it matches, with $ for the end.
table One    | words: Str          | readings: Str | is_character: Bool {
  oh         | "oh"                | "oO 0"        | true
  zero       | "zero"              | "0"           | true
  two        | "two"               | "2"           | true
  three      | "one, sorry, three" | "3"           | true
  bravo      | "bravo"             | "bB"          | true
  paul       | "B as in Paul"      | "bB pP"       | true
  capital_b  | "capital B"         | "B"           | true
  small_b    | "lowercase B"       | "b"           | true
  the_letter | "the letter"        | "bopBOP"      | false
  the_number | "the number"        | "0234"        | false
  capital    | "capital"           | "BOP"         | false
  dash       | "dash"              | "-"           | true
  nothing    | "nothing"           | "$"           | false
}

table Piece | words: Str {
  oh        | "oh"
  zero      | "zero"
  grouped   | "twenty three"
  paul      | "B as in Paul"
  cased     | "capital O, sorry, B"
  clue      | "two for two"
  dash      | "dash"
}

table Counted | words: Str  | characters: Str {
  every_kind  | "character" | "bopBOP0234-"
  letters     | "letter"    | "bopBOP"
  digits      | "digit"     | "0234"
}

table Nth | words: Str {
  first   | "first"
  second  | "2nd"
  third   | "third"
  last    | "last"
}

table Pattern | text: Str                         | allows_lower_case: Bool {
  capitals    | `[A-Z0-9]*`                       | false
  short       | `[A-Z0-9]{1,4}`                   | false
  both_cases  | `[A-Za-z0-9]*`                    | true
  lettered    | `[A-Z]+\d*`                       | false
  marked      | `[A-Z0-9]{1,3}-[A-Z0-9]*|\d{2,3}` | false
}

// What comes between a place and its character.
table Pause | words: Str {
  no_pause  | ""
  actually  | "actually"
  apology   | "oh, sorry, I mean"
}

type Pieces = List<Piece> where 1 <= it.size <= 4

type Reply =
  | plain(One)
  | contrast(One, One)
  | placed(Nth, Counted, Pause, One)
  | repeat(Pieces)
  | repeat_first

type Replies = List<Reply> where it.size <= 6
type Limit = Int where 1 <= it <= 12

fn say(pieces: [Piece]) -> Text { pieces.map(piece => piece.words).join(", ") }

fn at(code: Str, position: Size) -> u8 { code.get(position) else '$' }

data Model { codes: List<Text>, pattern: Pattern, limit: Limit, first: Text }

fn Model.column(self, position: Size) -> List<u8> {
  Set.of(@codes.map(code => at(code, position))).keys().sorted()
}

fn Model.differences(self) -> List<Difference> {
  longest = @codes.map(code => code.size).max() else 0
  List
    .filled_by(longest, position => Size(position))
    .filter(position => @column(position).size > 1)
    .map(position => Difference {
      position,
      choices: @column(position).filter(c => c != '$').map(c => Char(c)),
      can_be_absent: @column(position).has('$'),
    })
}

fn Model.words(self, reply: Reply) -> Text {
  match reply {
    :plain(one) => one.words
    :contrast(one, other) => "{one.words}, not {other.words}"
    :placed(nth, counted, pause, one) =>
      "no, the {nth.words} {counted.words} is {pause.words} {one.words}"
    :repeat(pieces) => say(pieces)
    :repeat_first => @first
  }
}

// The choices that a reply picks.
fn Model.picked(self, reply: Reply, choices: [u8]) -> List<u8> {
  match reply {
    :plain(one) => choices.filter(c => one.readings.has(c))
    :contrast(one, other) => {
      wanted = choices.filter(c => one.readings.has(c))
      refusals = other.readings.words().filter(reading => choices.any(c => reading.has(c)))
      kept = wanted.filter(c => refusals.any(reading => not reading.has(c)))
      means_another = choices.any(c => other.readings.has(c) and not wanted.has(c))
      if kept.is_empty() and means_another { wanted } else { kept }
    }
    :placed(_, _, _, _) => []
    :repeat(_) | :repeat_first => {
      // A repeat of one character is an answer, in which a lower-case letter had no case said.
      said = all_codes(@words(reply), Shape.new("."))
      choices.filter(c => said.any(one => one[0] == c or one[0] == c.lower_ascii()))
    }
  }
}

// What a new character may be, in this shape.
fn Model.written(self, one: One) -> List<u8> {
  one.readings.words().map(reading => {
    if @pattern.allows_lower_case { reading[0] } else { reading[reading.size - 1] }
  })
}

// Returns none if the reply is no correction.
fn Model.corrected(self, reply: Reply, code: Str) -> List<Text>? {
  var results = List<Text>()
  match reply {
    :contrast(one, other) if one.is_character and other.is_character => {
      for position, old_one in code.bytes {
        for c in @written(one) {
          if other.readings.has(old_one) and c != old_one {
            results.push(with_at(code, position, c))
          }
        }
      }
    }
    :placed(nth, counted, _, one) if one.is_character => {
      positions = List
        .filled_by(code.size, position => Size(position))
        .filter(position => counted.characters.has(code[position]))
      if positions.get(if nth == :last { positions.size - 1 } else { Int(nth) }) is some(position) {
        results = @written(one).map(c => with_at(code, position, c))
      }
    }
    else => return none
  }

  results
}

fn with_at(code: Str, position: Size, c: u8) -> Text {
  "{code[..position]}{Char(c)}{code[position + 1..]}"
}

// Returns the open codes after a reply, or else the name of its failure.
fn Model.after(self, reply: Reply) -> (List<Text>, Text) {
  if @differences().first() is some(first) {
    picked = @picked(reply, @column(first.position))
    if not picked.is_empty() {
      return (@codes.filter(code => picked.has(at(code, first.position))), "")
    }
  }

  if reply is :placed(_, _, _, one) and not one.is_character { return ([], "not understood") }
  shape = Shape.new(@pattern.text)
  repeated = all_codes(@words(reply), shape, Options { max_candidates: 1_000_000 })
  var codes = @codes.filter(code => repeated.has(code))
  for code in @codes {
    results = @corrected(reply, code) else continue
    if @codes.size > @limit { return ([], "refused") }
    for result in results {
      if shape.fits(result) { codes.push_unique(result) }
    }
  }

  (codes.sorted(), if codes.is_empty() { "no code" } else { "" })
}

fn expect_same(talk: Conversation, model: Model) {
  differences = model.differences()
  match talk.open_codes() {
    :one(only) => expect model.codes == [only.text]
    :several(all, reported) => {
      expect all.map(each => each.text) == model.codes and model.codes.size <= model.limit
      expect reported == differences
    }
    :too_many(reported) => expect model.codes.size > model.limit and reported == differences
  }

  expect talk.question()?.position == differences.first()?.position
}

fn run(pieces: [Piece], replies: [Reply], pattern: Pattern, limit: Limit) {
  shape = Shape.new(pattern.text)
  codes = all_codes(say(pieces), shape, Options { max_candidates: 1_000_000 })
  if codes.is_empty() { return }
  var model = Model { codes, pattern, limit, first: say(pieces) }
  var talk = Conversation.new(model.first, shape, Options { max_candidates: limit })
  for reply in replies {
    (left, failure) = model.after(reply)
    talk = talk.reply(model.words(reply)) catch e {
      expect failure == match e {
        :not_understood(_) => "not understood"
        :leaves_no_code => "no code"
        :too_many_to_correct => "refused"
      }

      continue
    }

    expect failure == ""
    model.codes = left
    expect_same(talk, model)
  }

  for code in model.codes.first_items(3) + model.codes.last_items(1) {
    expect_to_settle(talk, code)
  }
}

// The speaker means a code, and answers each question with its words for the true choice.
fn expect_to_settle(take talk: Conversation, meant: Str) {
  var asked = List<Size>()
  while talk.question() is some(question) {
    expect not asked.has(question.position)
    asked.push(question.position)
    truth = question.choices.first_where(
      choice => choice.character == meant.char_list().get(question.position)
    ) else panic("an open code's character is among the choices")
    talk = talk.reply(truth.words)
  }

  expect talk.open_codes() is :one(only) and only.text == meant
}

test "a conversation agrees with the model, and can then be settled" (
  pieces: Pieces,
  replies: Replies,
  pattern: Pattern,
  limit: Limit,
) {
  run(pieces, replies, pattern, limit)
}

test "every answer and correction agrees with the model" {
  pieces = each<List<Piece>>([:oh, :grouped], [:cased, :paul], [:zero, :clue], [:paul, :oh, :zero])
  pattern = each(Pattern.capitals, :both_cases, :marked)
  for one in One.all {
    run(pieces, [:plain(one)], pattern, 12)
    for other in One.all { run(pieces, [:contrast(one, other)], pattern, 12) }
    for nth in Nth.all {
      for counted in Counted.all {
        for pause in Pause.all {
          run(pieces, [:placed(nth, counted, pause, one)], pattern, 12)
        }
      }
    }
  }
}
