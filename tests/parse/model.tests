// Compares `parse` with a slow model that tries every reading of every word. The model is written
// from README.md and NOTES.md, for a few words, and uses nothing of the package's.

import spelled { Candidate, Difference, Fillers, Options }
import ../forms { Form, Part, any_number_of }

table Said | words: Str    | readings: Str | names_letter: Bool {
  boy      | "B as in boy" | "b"           | true
  oh       | "oh"          | "o 0"         | true
  three    | "three"       | "3"           | false
  twenty   | "twenty"      | "20"          | false
  double   | "double"      | ""            | false
  dash     | "dash"        | "-"           | false
  um       | "um"          | ""            | false
  capital  | "capital"     | ""            | false
  all_caps | "all caps"    | ""            | false
  mike     | "mike"        | "m"           | true
  john     | "john"        | "j"           | true
  smith    | "smith"       | ""            | false
  written  | "B3"          | "b3"          | false
  sorry    | "sorry"       | ""            | false
  restart  | "start again" | ""            | false
}

type Utterance = List<Said> where it.size <= 8

data Settings { whole_words: Bool = false, oh_is_filler: Bool = false }

// Something that was said, and the indexes of its words.
data Item { said: Said, words: List<Size> }

// Characters that come from the same words. A letter is a capital only if that was said.
data Piece { text: Text, words: List<Size> }

// A way to read the items from some position up to `end`.
data Phrase { piece: Piece, end: Size, is_whole_word: Bool = false }

data Model {
  items: List<Item>,
  settings: Settings,
  is_all_caps: Bool,
  is_said_as_speak_would: Bool,
  has_fixed_dash: Bool,
}

fn Model.new(utterance: [Said], shapes: [List<Part>], settings: Settings) -> Model {
  var items = List<Item>(), next_word: Size = 0
  for said in utterance {
    words = List.filled_by(said.words.words().count(), index => Size(next_word + index))
    next_word += words.size
    if is_correction(said) and is_correction(items.last()?.said) {
      if said == :restart { items[items.size - 1].said = :restart }
    } else if said != :um {
      items.push(Item { said, words })
    }
  }

  remark = [0, items.size - 1].first_where(at => items.get(at)?.said == :all_caps)
  if remark is some(at) { _ = items.remove(at) }
  is_said_as_speak_would = utterance.all(said => said is :three | :dash)
  has_fixed_dash = shapes.any(form => form.any(part => part.set == :dash and part.extra == 0))
  Model { items, settings, is_all_caps: remark is not none, is_said_as_speak_would, has_fixed_dash }
}

fn is_correction(said: Said?) -> Bool { said is some(:sorry | :restart) }

fn Model.said(self, at: Int) -> Said? { @items.get(at)?.said }

fn Model.names_letter(self, at: Int) -> Bool { @said(at)?.names_letter else false }

// Whether the item is among this many in a row that name letters.
fn Model.is_among_letters(self, at: Int, count: Int) -> Bool {
  any start in at - count + 1..at + 1 {
    every each in start..start + count { @names_letter(each) }
  }
}

// Whether it's an alphabet's word, in a row of four letters at most that hasn't three NATO words
// together.
fn Model.may_be_name(self, at: Size) -> Bool {
  has_three_nato = any start in at - 3..at + 2 {
    every each in start..start + 3 { @said(each) == :mike }
  }

  @said(at) is some(:mike | :john) and not @is_among_letters(at, 5) and not has_three_nato
}

fn Model.plain_phrases(self, at: Size) -> List<Phrase> {
  item = @items.get(at) else return []
  var found = item.said.readings.words()
    .map(text => Phrase { piece: Piece { text, words: item.words }, end: at + 1 })
  if item.said == :twenty and @said(at + 1) == :three {
    found.push(Phrase {
      piece: Piece { text: "23", words: item.words + @items[at + 1].words },
      end: at + 2,
    })
  }

  if @settings.whole_words
      and item.said is :oh | :mike | :john | :smith
      and (not @is_among_letters(at, 3) or @may_be_name(at)) {
    uses_alphabet = any each in 0..@items.size {
      @said(each) is some(:mike | :john) and @is_among_letters(each, 2)
    }

    if item.said == :john and not uses_alphabet { found.clear() }
    piece = Piece { text: item.said.words, words: item.words }
    found.push(Phrase { piece, end: at + 1, is_whole_word: true })
  }

  if @settings.whole_words and item.said is :double | :capital and @said(at + 1) == :smith {
    piece = Piece { text: item.said.words, words: item.words }
    found.push(Phrase { piece, end: at + 1, is_whole_word: true })
  }

  found
}

fn Model.phrases(self, at: Size) -> List<Phrase> {
  match @items[at..].map(item => item.said) {
    [:double, :capital, ..] | [:capital, :double, ..] =>
      @modified_phrases(at, 1) + @modified_phrases(at, 2)
    [:double | :capital, ..] => @plain_phrases(at) + @modified_phrases(at, 1)
    else => @plain_phrases(at)
  }
}

// A modifier may outlast corrections, as in "double three, sorry, twenty".
fn Model.operands(self, at: Size) -> List<Phrase> {
  var found = @plain_phrases(at)
  for stop in at + 1..@items.size {
    if stop > at + 1 and not @plain_phrases(at).any(slip => slip.end == stop) { continue }
    for resume in stop + 1..@items.size {
      if @is_apology(stop, resume) { found.extend(@operands(resume)) }
    }
  }

  found
}

fn Model.modified_phrases(self, at: Size, count: Size) -> List<Phrase> {
  modifiers = @items[at..at + count]

  var found = List<Phrase>()
  for operand in @operands(at + count) {
    var text = copy operand.piece.text
    if modifiers.any(item => item.said == :capital) {
      if not text[0].is_letter() { continue }
      text = text[..1].upper_ascii() + text[1..]
    }

    var texts: List<Text> = [text]
    if modifiers.any(item => item.said == :double) {
      if operand.is_whole_word { continue }
      texts = [text + text]
      if @said(operand.end - 1) == :written { texts.push(text[..1] + text) }
    }

    words = modifiers.flat_map(item => item.words) + operand.piece.words
    for each in texts {
      found.push(Phrase { ..operand, piece: Piece { text: each, words } })
    }
  }

  found
}

// How much a correction may take back. Each includes the one before it. The notes only say "about"
// how far the last two reach, so the model gives them no limit.
type Reach = last_thing | counted | said_again | any_amount

// Every way to read the items from a position on.
fn Model.readings(self, at: Size, reach: Reach) -> List<List<Piece>> {
  if at == @items.size { return [[]] }
  var found = List<List<Piece>>()
  for phrase in @phrases(at) + @shortened_phrases(at, reach) + @joined_phrases(at, reach) {
    for rest in @readings(phrase.end, reach) { found.push_unique([phrase.piece] + rest) }
  }

  for resume in at + 1..=@items.size {
    if @may_skip(at, resume, reach) {
      for rest in @readings(resume, reach) { found.push_unique(rest) }
    }
  }

  found
}

// A "twenty" whose "three" is taken back may join a later one. The outer limit lets a "double"
// outlast anything on its way to such a number.
fn Model.joined_phrases(self, at: Size, reach: Reach) -> List<Phrase> {
  if reach == :last_thing { return [] }
  var found = List<Phrase>()
  if @said(at) == :twenty and (@said(at + 1) == :three or reach == :any_amount) {
    for resume in @resumes(at + 1, reach) {
      if @said(resume) != :three { continue }
      piece = Piece { text: "23", words: @items[at].words + @items[resume].words }
      found.push(Phrase { piece, end: resume + 1 })
    }
  } else if @said(at) == :double {
    for start in at + 1..(if reach == :counted { at + 2 } else { @items.size }) {
      if @said(start) != :twenty { continue }
      for number in @joined_phrases(start, reach) {
        piece = Piece { text: "2323", words: @items[at].words + number.piece.words }
        found.push(Phrase { ..number, piece })
      }
    }
  }

  found
}

// Where the code may go on, after one or more corrections take back all from a position on.
fn Model.resumes(self, from: Size, reach: Reach) -> List<Size> {
  var found = List<Size>()
  for resume in from + 1..@items.size {
    if ([from] + found).any(start => @may_take_back(start, resume, reach)) { found.push(resume) }
  }

  found
}

fn Model.may_skip(self, from: Size, resume: Size, reach: Reach) -> Bool {
  is_filler = @settings.oh_is_filler and @said(from) == :oh and resume == from + 1
  is_filler or @may_take_back(from, resume, reach)
}

// Whether from..resume is a "sorry" that something follows, perhaps with an exclaimed "oh".
fn Model.is_apology(self, from: Size, resume: Size) -> Bool {
  said = @items[from..resume].map(item => item.said)
  resume < @items.size and (said == [:sorry] or said == [:oh, :sorry])
}

// Whether from..resume may be a correction and all that it takes back.
fn Model.may_take_back(self, from: Size, resume: Size, reach: Reach) -> Bool {
  if @said(resume - 1) == :restart { return from == 0 and 1 < resume < @items.size }
  any stop in from + 1..resume {
    taken = @items[from..stop].map(item => item.said)
    is_within_reach = not is_correction(taken[0])
      and not taken.has(:restart)
      and taken.count(said => said == :sorry) <= 1
    is_last_thing = taken.size == 1 or @phrases(from).any(phrase => phrase.end == stop)
    @is_apology(stop, resume) and is_within_reach and match reach {
      :last_thing => is_last_thing
      :counted => is_last_thing or @is_counted(from, stop, resume, reach)
      :said_again => is_last_thing
        or @is_counted(from, stop, resume, reach)
        or @is_said_again(from, stop, resume)
        or @is_said_again_but_for_dashes(from, stop, resume)
        or @has_near_copy(stop, resume)
      :any_amount => true
    }
  }
}

// Whether from..stop may be no more phrases than follow the correction, with no mark among them.
// The "oh" of "sorry, oh, sorry" is no exclamation, since it's all that there is to take back.
fn Model.is_counted(self, from: Size, stop: Size, resume: Size, reach: Reach) -> Bool {
  not is_correction(@said(stop - 1))
    and @counts(from, stop, reach).any(count => 1 <= count <= @most_phrases(resume))
}

// Each number of phrases that may still stand in from..stop, in the readings that have no mark.
fn Model.counts(self, from: Size, stop: Size, reach: Reach) -> List<Int> {
  if from >= stop {
    return if from == stop { [0] } else { [] }
  }

  var ends = unmarked(@phrases(from) + @shortened_phrases(from, reach)).map(phrase => phrase.end)
  if @is_stray(from) { ends.push(from + 1) }
  var found = ends.flat_map(end => @counts(end, stop, reach)).map(count => count + 1)
  for resume in from + 1..=stop {
    if @may_skip(from, resume, reach) { found.extend(@counts(resume, stop, reach)) }
  }

  found
}

// The most phrases from a position up to the next mark, the next correction or the end.
fn Model.most_phrases(self, at: Size) -> Int {
  if @is_stray(at) { return 1 + @most_phrases(at + 1) }
  unmarked(@unbroken_phrases(at)).map(phrase => 1 + @most_phrases(phrase.end)).max() else 0
}

fn unmarked(phrases: [Phrase]) -> List<Phrase> {
  phrases.filter(phrase => not phrase.piece.text.contains("-"))
}

fn Model.unbroken_phrases(self, at: Size) -> List<Phrase> {
  @phrases(at).filter(phrase => not @items[at..phrase.end].any(item => is_correction(item.said)))
}

// Whether an item is neither a correction nor part of a phrase.
fn Model.is_stray(self, at: Size) -> Bool {
  at < @items.size
    and not is_correction(@said(at))
    and every from in 0..at + 1 { @unbroken_phrases(from).all(phrase => phrase.end <= at) }
}

fn Model.is_said_again(self, from: Size, stop: Size, resume: Size) -> Bool {
  starts_alike = @phrases(from).any(before => {
    @phrases(resume)
      .any(after => before.piece.text[0].lower_ascii() == after.piece.text[0].lower_ascii())
  })

  starts_alike or @said(stop - 1) == @said(resume + (stop - 1 - from))
}

// Whether from..stop is said again, with a fixed dash just one of the times.
fn Model.is_said_again_but_for_dashes(self, from: Size, stop: Size, resume: Size) -> Bool {
  if not @has_fixed_dash or @said(from) == :dash { return false }
  first = @items[from..stop].map(item => item.said)
  rest = @items[resume..].map(item => item.said)
  if @said(from - 1) == :dash and not first.has(:dash) and rest[0] != :dash {
    // The characters are counted as generously as they can be.
    needed = first.count(said => not said.readings.is_empty()) - first.count(said => said == :sorry)
    before_dash = List.filled_by(rest.find(:dash) else rest.size, at => {
      @phrases(resume + at).map(phrase => phrase.piece.text.size).max() else 0
    })

    if needed <= before_dash.sum() { return true }
  }

  // The second saying has as many other words, and a dash after them if the first has one.
  words = without_dashes(first)
  var size: Size = 0
  while size < rest.size and without_dashes(rest[..size]).size < words.size { size += 1 }
  if first.last() == :dash and rest.get(size) == :dash { size += 1 }
  second = rest[..size]

  surplus = first.count(said => said == :dash) - second.count(said => said == :dash)
  (surplus > 0 and first.last() == :dash)
    or (surplus < 0 and second[0] == :dash)
    or (surplus != 0 and words.last() == without_dashes(second).get(words.size - 1))
}

fn without_dashes(all: [Said]) -> List<Said> { all.filter(said => said != :dash) }

// Whether nearly the same characters are on both sides of a correction, with a fixed dash inside
// them just one of the times. Any amount may then be tried.
fn Model.has_near_copy(self, stop: Size, resume: Size) -> Bool {
  if not @has_fixed_dash or not @items.any(item => item.said == :dash) { return false }
  start = (@items[..stop].find_last_where(item => is_correction(item.said)) else -1) + 1
  size = @items[resume..].find_where(item => is_correction(item.said)) else (@items.size - resume)
  @spellings(start, stop).any(before => {
    @spellings(resume, resume + size).any(after => is_near_copy(before.join(""), after))
  })
}

// Every way to spell the items in from..to, as the characters of each phrase. An "oh" is like a
// zero.
fn Model.spellings(self, from: Size, to: Size) -> List<List<Text>> {
  if from >= to { return [[]] }
  phrases = @phrases(from)
  if phrases.is_empty() { return @spellings(from + 1, to) }
  phrases.flat_map(phrase => {
    text = phrase.piece.text.lower_ascii().replace("o", "0")
    @spellings(phrase.end, to).map(rest => [text] + rest)
  })
}

// Compares each ending of `before` with each beginning of the phrases after it.
fn is_near_copy(before: Str, phrases: [Text]) -> Bool {
  after = phrases.join("")
  var has_dashes_once = false
  for from in 0..before.size {
    for to in 1..=after.size {
      (first, second) = (before[from..].trim_chars("-"), after[..to].trim_chars("-"))
      (bare_first, bare_second) = (bare(first), bare(second))
      if min(bare_first.size, bare_second.size) < 2 { continue }

      ends_phrase = any count in 1..phrases.size + 1 {
        bare(phrases[..count].join("")) == bare_second
      }

      if bare_first.size != bare_second.size and first[0] == second[0] and not ends_phrase {
        continue
      }

      if first.count("-") != second.count("-") {
        is_all = bare_second == bare(after) and bare_first.size == bare_second.size
        has_dashes_once = has_dashes_once
          or are_one_apart(bare_first, bare_second)
          or (is_all and 3 * agreeing(bare_first, bare_second) >= bare_first.size)
      } else if first.has('-') and are_one_apart(first, second) {
        return false
      }
    }
  }

  has_dashes_once
}

fn bare(text: Str) -> Text { text.replace("-", "") }

// Whether one character at most was changed, added or left out.
fn are_one_apart(a: Str, b: Str) -> Bool {
  if a.size < b.size { return are_one_apart(b, a) }
  if a.size == b.size { return agreeing(a, b) >= a.size - 1 }
  any at in 0..a.size { "{a[..at]}{a[at + 1..]}" == b }
}

fn agreeing(a: Str, b: Str) -> Int {
  List.filled_by(a.size, at => a[at] == b[at]).count(is_same => is_same)
}

// The most characters that are said one at a time from a position on, before any mark.
fn Model.most_characters(self, at: Size) -> Int {
  unmarked(@unbroken_phrases(at))
      .filter(phrase => phrase.piece.text.size == 1)
      .map(phrase => 1 + @most_characters(phrase.end))
      .max()
    else 0
}

// The phrases whose last characters are taken back. Usually that's no more than the next phrase
// has, or than are then said one at a time.
fn Model.shortened_phrases(self, at: Size, reach: Reach) -> List<Phrase> {
  var found = List<Phrase>()
  for phrase in @phrases(at) {
    for resume in phrase.end + 1..@items.size {
      if not @is_apology(phrase.end, resume) { continue }
      size = phrase.piece.text.size
      next_size = @phrases(resume)
          .filter(next => not @is_seldom_word(next))
          .map(next => next.piece.text.size)
          .max()
        else 0
      usual = if next_size < size and not phrase.is_whole_word { next_size } else { 0 }
      most = match reach {
        :last_thing => usual
        :said_again if @has_near_copy(phrase.end, resume) => size - 1
        :counted | :said_again => max(usual, min(@most_characters(resume), size - 1))
        :any_amount => size - 1
      }

      for taken in 1..=most {
        piece = Piece { ..phrase.piece, text: phrase.piece.text[..size - taken] }
        found.push(Phrase { piece, end: resume })
      }
    }
  }

  found
}

fn Model.is_seldom_word(self, phrase: Phrase) -> Bool {
  last = phrase.end - 1
  phrase.is_whole_word and (@is_among_letters(last, 3) or @said(last) is some(:double | :capital))
}

fn Model.text(self, reading: [Piece]) -> Text {
  text = reading.map(piece => piece.text).join("")
  if @is_all_caps { text.upper_ascii() } else { text }
}

// A code, and the words behind each of its characters.
data Meaning { code: Text, behind: List<List<Size>> }

fn Model.meanings(self, shapes: [List<Part>], reach: Reach) -> List<Meaning> {
  @readings(0, reach).flat_map(reading => {
    behind = reading.flat_map(piece => List.filled(piece.text.size, piece.words))
    heard = shapes.flat_map(form => forms.codes_heard(form, @text(reading).bytes))
    whole = heard.filter(code => not code.has(forms.unsaid))
    (if @is_said_as_speak_would and not whole.is_empty() { whole } else { heard }).map(
      code => filled_in(code, behind)
    )
  })
}

fn filled_in(heard: [u8], take behind: List<List<Size>>) -> Meaning {
  for position, c in heard {
    if c == forms.unsaid { behind.insert(position, []) }
  }

  Meaning { code: heard.map(c => if c == forms.unsaid { '-' } else { c }).utf8_lossy(), behind }
}

fn meaning_of(candidate: Candidate) -> Meaning {
  Meaning { code: candidate.text, behind: candidate.characters.map(character => character.words) }
}

fn differences_of(codes: [Text]) -> List<Difference> {
  var found = List<Difference>()
  for position in 0..40 {
    if codes.all(code => code.get(position) == codes[0].get(position)) { continue }
    choices = Set.of(codes.filter_map(code => code.char_list().get(position))).keys().sorted()
    found.push(Difference {
      position,
      choices,
      can_be_absent: codes.any(code => code.size <= position),
    })
  }

  found
}

// Without a "sorry", every reach gives the same meanings, so `parse` has to give exactly those.
fn compare(said: [Said], shapes: [List<Part>], settings: Settings) {
  shape = forms.shape_of(shapes, settings.whole_words)
  model = Model.new(said, shapes, settings)
  for reading in model.readings(0, :counted) {
    for code in [model.text(reading), model.text(reading).upper_ascii()] {
      expect shape.fits(code) == shapes.any(form => forms.matches(form, code.bytes))
    }
  }

  required = model.meanings(shapes, :counted)
  may_fall_back = model.meanings(shapes, :last_thing).is_empty()
  allowed = model.meanings(shapes, if may_fall_back { :any_amount } else { :said_again })

  transcript = said.map(word => word.words).join(", ")
  fillers = Fillers.new(if settings.oh_is_filler { ["um", "oh"] } else { ["um"] })
  options = Options { fillers, max_candidates: 10_000 }
  parsed = spelled.parse(transcript, shape, options) catch _ {
    expect required == []
    return
  }

  if parsed is :one(only) {
    expect required.all(meaning => meaning.code == only.text) and allowed.has(meaning_of(only))
    return
  }

  :several(candidates, differences) = parsed else panic("eight words don't have 10,000 readings")
  offered = candidates.map(candidate => candidate.text)
  expect offered.size > 1 and offered == Set.of(offered).keys().sorted()
  expect required.all(meaning => offered.has(meaning.code))
  expect candidates.all(candidate => allowed.has(meaning_of(candidate)))
  expect differences == differences_of(offered)

  limited =
    spelled.parse(transcript, shape, Options { ..options, max_candidates: offered.size - 1 })
  expect limited is :too_many(unlisted) and unlisted == differences
}

test "parse agrees with the model" (
  said: Utterance,
  first: Form,
  second: Form,
  settings: Settings,
) {
  compare(said, [first, second], settings)

  // Most random shapes fit nothing, so try one with an open end too.
  compare(said, [first + [any_number_of(:not_lower)], second], settings)
}

fn utterances_of(words: [Said], most: Int) -> List<List<Said>> {
  if most == 0 { return [[]] }
  [[]] + utterances_of(words, most - 1).flat_map(said => words.map(word => [word] + said))
}

test "parse agrees with the model on everything of up to four plain words" {
  set_time_limit(120s)
  for said in utterances_of([:boy, :oh, :three, :twenty, :double, :dash, :um], 4) {
    compare(said, [[any_number_of(:not_lower)]], Settings {})
    compare(
      said,
      [[Part { set: :letters, least: 0, extra: 1 }, Part { set: :digits, least: 3, extra: 1 }]],
      Settings {},
    )
  }
}

test "parse agrees with the model on everything of up to three words" {
  set_time_limit(120s)
  settings = Settings { whole_words: each(false, true), oh_is_filler: each(false, true) }
  for said in utterances_of(Said.all, 3) {
    compare(
      said,
      [[Part { set: :letters, least: 0, extra: 1 }, any_number_of(:anything)]],
      settings,
    )
  }
}

test "parse agrees with the model on short corrections" {
  set_time_limit(120s)
  form = each([any_number_of(:anything)], [Part { set: :anything, least: 2, extra: 0 }])
  for said in utterances_of([:oh, :three, :twenty, :double, :sorry], 5) {
    compare(said, [form], Settings {})
  }
}

test "parse agrees with the model on fixed marks" {
  set_time_limit(120s)
  dash = Part { set: :dash, least: 1, extra: 0 }
  few = Part { set: :either, least: 1, extra: 1 }
  shapes = each<List<List<Part>>>(
    [[few, dash, few]],
    [[dash, few, Part { ..dash, least: 2 }]],
    [[any_number_of(:not_lower), dash, few], [any_number_of(:digits)]],
  )

  for said in utterances_of([:oh, :three, :twenty, :double, :dash, :sorry], 4) {
    compare(said, shapes, Settings {})
  }
}

// Four words are too few for most retakes.
test "parse agrees with the model on longer corrections with a fixed mark" {
  set_time_limit(120s)
  digits = any_number_of(:digits)
  form: List<Part> = [digits, Part { set: :dash, least: 1, extra: 0 }, digits]
  words: List<Said> = [:oh, :three, :twenty, :dash]
  first = each(words)
  for before in utterances_of(words, 3) {
    for after in utterances_of(words, 3) {
      compare([first] + before + [:sorry] + after, [form], Settings {})
    }
  }
}

test "parse agrees with the model on two corrections around an oh" {
  compare([:boy, :boy, :sorry, :oh, :sorry, :boy], [[any_number_of(:anything)]], Settings {})
}
