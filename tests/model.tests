// Compares `parse` with a slow model that tries every reading of every word. The model is written
// from README.md and NOTES.md, for a few words, and uses nothing of the package's.

import spelled { Candidate, Difference, Fillers, Options }
import ./forms { Form, Part, any_number_of }

table Said | words: Str    | readings: Str | names_letter: Bool {
  boy      | "B as in boy" | "b"           | true
  oh       | "oh"          | "o 0"         | true
  three    | "three"       | "3"           | false
  twenty   | "twenty"      | "20"          | false
  double   | "double"      | ""            | false
  dash     | "dash"        | "-"           | false
  um       | "um"          | ""            | false
  capital  | "capital"     | ""            | false
  all_caps | "all caps"    | ""            | false
  mike     | "mike"        | "m"           | true
  john     | "john"        | "j"           | true
  smith    | "smith"       | ""            | false
  written  | "B3"          | "b3"          | false
}

type Utterance = List<Said> where it.size <= 8

data Settings { whole_words: Bool = false, oh_is_filler: Bool = false }

// Something that was said, and the indexes of its words.
data Item { said: Said, words: List<Size> }

// Characters that come from the same words. A letter is a capital only if that was said.
data Piece { text: Text, words: List<Size> }

// A way to read the items from some position up to `end`.
data Phrase { piece: Piece, end: Size, is_whole_word: Bool = false }

data Model { items: List<Item>, settings: Settings, is_all_caps: Bool }

fn Model.new(utterance: [Said], settings: Settings) -> Model {
  var items = List<Item>(), next_word: Size = 0
  for said in utterance {
    words = List.filled_by(said.words.words().count(), index => Size(next_word + index))
    next_word += words.size
    if said != :um { items.push(Item { said, words }) }
  }

  remark = [0, items.size - 1].first_where(at => items.get(at)?.said == :all_caps)
  if remark is some(at) { _ = items.remove(at) }
  Model { items, settings, is_all_caps: remark is not none }
}

fn Model.said(self, at: Int) -> Said? { @items.get(at)?.said }

fn Model.names_letter(self, at: Int) -> Bool { @said(at)?.names_letter else false }

// Whether the item is among this many in a row that name letters.
fn Model.is_among_letters(self, at: Int, count: Int) -> Bool {
  any start in at - count + 1..at + 1 {
    every each in start..start + count { @names_letter(each) }
  }
}

fn Model.plain_phrases(self, at: Size) -> List<Phrase> {
  item = @items.get(at) else return []
  var found = item.said.readings.words()
    .map(text => Phrase { piece: Piece { text, words: item.words }, end: at + 1 })
  if item.said == :twenty and @said(at + 1) == :three {
    found.push(Phrase {
      piece: Piece { text: "23", words: item.words + @items[at + 1].words },
      end: at + 2,
    })
  }

  if @settings.whole_words
      and item.said is :oh | :mike | :john | :smith
      and not @is_among_letters(at, 3) {
    uses_alphabet = any each in 0..@items.size {
      @said(each) is some(:mike | :john) and @is_among_letters(each, 2)
    }

    if item.said == :john and not uses_alphabet { found.clear() }
    piece = Piece { text: item.said.words, words: item.words }
    found.push(Phrase { piece, end: at + 1, is_whole_word: true })
  }

  found
}

fn Model.phrases(self, at: Size) -> List<Phrase> {
  modifiers = match @items[at..].map(item => item.said) {
    [:double, :capital, ..] | [:capital, :double, ..] => @items[at..at + 2]
    [:double | :capital, ..] => @items[at..at + 1]
    else => return @plain_phrases(at)
  }

  var found = List<Phrase>()
  for operand in @plain_phrases(at + modifiers.size) {
    var text = copy operand.piece.text
    if modifiers.any(item => item.said == :capital) {
      if not text[0].is_letter() { continue }
      text = text[..1].upper_ascii() + text[1..]
    }

    var texts: List<Text> = [text]
    if modifiers.any(item => item.said == :double) {
      if operand.is_whole_word { continue }
      texts = [text + text]
      if @said(operand.end - 1) == :written { texts.push(text[..1] + text) }
    }

    words = modifiers.flat_map(item => item.words) + operand.piece.words
    for each in texts {
      found.push(Phrase { ..operand, piece: Piece { text: each, words } })
    }
  }

  found
}

// Every way to read the items from a position on.
fn Model.readings(self, at: Size) -> List<List<Piece>> {
  if at == @items.size { return [[]] }
  var found = List<List<Piece>>()
  for phrase in @phrases(at) {
    for rest in @readings(phrase.end) { found.push([phrase.piece] + rest) }
  }

  if @settings.oh_is_filler and @said(at) == :oh { found.extend(@readings(at + 1)) }
  found
}

fn Model.text(self, reading: [Piece]) -> Text {
  text = reading.map(piece => piece.text).join("")
  if @is_all_caps { text.upper_ascii() } else { text }
}

// A code, and the words behind each of its characters.
data Meaning { code: Text, behind: List<List<Size>> }

fn Model.meanings(self, shapes: [List<Part>]) -> List<Meaning> {
  @readings(0).flat_map(reading => {
    behind = reading.flat_map(piece => List.filled(piece.text.size, piece.words))
    shapes
      .flat_map(form => forms.codes_heard(form, @text(reading).bytes))
      .map(code => Meaning { code: code.utf8_lossy(), behind })
  })
}

fn meaning_of(candidate: Candidate) -> Meaning {
  Meaning { code: candidate.text, behind: candidate.characters.map(character => character.words) }
}

fn differences_of(codes: [Text]) -> List<Difference> {
  var found = List<Difference>()
  for position in 0..40 {
    if codes.all(code => code.get(position) == codes[0].get(position)) { continue }
    choices = Set.of(codes.filter_map(code => code.char_list().get(position))).keys().sorted()
    found.push(Difference {
      position,
      choices,
      can_be_absent: codes.any(code => code.size <= position),
    })
  }

  found
}

fn compare(said: [Said], shapes: [List<Part>], settings: Settings) {
  shape = forms.shape_of(shapes, settings.whole_words)
  model = Model.new(said, settings)
  for reading in model.readings(0) {
    for code in [model.text(reading), model.text(reading).upper_ascii()] {
      expect shape.fits(code) == shapes.any(form => forms.matches(form, code.bytes))
    }
  }

  meanings = model.meanings(shapes)
  expected = Set.of(meanings.map(meaning => meaning.code)).keys().sorted()

  transcript = said.map(word => word.words).join(", ")
  fillers = Fillers.new(if settings.oh_is_filler { ["um", "oh"] } else { ["um"] })
  options = Options { fillers, max_candidates: 1_000_000 }
  parsed = spelled.parse(transcript, shape, options) catch _ {
    expect expected == []
    return
  }

  if parsed is :one(only) {
    expect expected == [only.text] and meanings.has(meaning_of(only))
    return
  }

  :several(candidates, differences) = parsed else panic("eight words don't have a million readings")
  expect candidates.size > 1 and candidates.map(candidate => candidate.text) == expected
  expect candidates.all(candidate => meanings.has(meaning_of(candidate)))
  expect differences == differences_of(expected)

  limited =
    spelled.parse(transcript, shape, Options { ..options, max_candidates: expected.size - 1 })
  expect limited is :too_many(unlisted) and unlisted == differences
}

test "parse agrees with the model" (
  said: Utterance,
  first: Form,
  second: Form,
  settings: Settings,
) {
  compare(said, [first, second], settings)

  // Most random shapes fit nothing, so try one with an open end too.
  compare(said, [first + [any_number_of(:not_lower)], second], settings)
}

fn utterances_of(words: [Said], most: Int) -> List<List<Said>> {
  if most == 0 { return [[]] }
  [[]] + utterances_of(words, most - 1).flat_map(said => words.map(word => [word] + said))
}

test "parse agrees with the model on everything of up to four plain words" {
  set_time_limit(120s)
  for said in utterances_of([:boy, :oh, :three, :twenty, :double, :dash, :um], 4) {
    compare(said, [[any_number_of(:not_lower)]], Settings {})
    compare(
      said,
      [[Part { set: :letters, least: 0, extra: 1 }, Part { set: :digits, least: 3, extra: 1 }]],
      Settings {},
    )
  }
}

test "parse agrees with the model on everything of up to three words" {
  set_time_limit(120s)
  settings = Settings { whole_words: each(false, true), oh_is_filler: each(false, true) }
  for said in utterances_of(Said.all, 3) {
    compare(
      said,
      [[Part { set: :letters, least: 0, extra: 1 }, any_number_of(:anything)]],
      settings,
    )
  }
}
