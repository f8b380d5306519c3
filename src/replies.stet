// Reads a reply as an answer to a question, or as a correction by place.

import ./candidates { Role, as_choosing }
import ./changes { CorrectionByPlace }
import ./dictation
import ./fillers { Fillers }
import ./graph
import ./lists { indexes }
import ./picks { Saying }
import ./places
import ./shape
import ./standing_place
import ./terms
import ./words { Word }

// A choice that a reply picks, and the role of each of its words in doing so.
pub data Answer { choice: Char?, roles: List<Role> }

pub data Reply {
  answers: List<Answer> = [],
  corrections: List<CorrectionByPlace> = [],
  // It has the form of a correction or an answer, even if it picks no choice.
  is_understood: Bool = false,
  // The words before the first that no reading gets past.
  words_read: Size = 0,
  // The words up to the end of any "no" or "sorry" that it begins with.
  apology_size: Size = 0,
}

pub fn Reply.picked(self) -> List<Char?> { @answers.map(answer => answer.choice) }

// Returns the word that wasn't understood, if the reply is no answer, correction or whole code.
// Words that spell any code at all are understood, whether or not it has the shape.
pub fn Reply.unknown_word(self, said: [Word], fillers: Fillers, takes_whole_words: Bool) -> Word? {
  if @is_understood { return none }
  var stuck = max(@words_read, try stuck_at(said, fillers, takes_whole_words))

  // In "sorry, banana", the fault isn't with the "sorry".
  if @apology_size > 0 and stuck_at(said[@apology_size..], fillers, takes_whole_words) is some(at) {
    stuck = max(stuck, @apology_size + at)
  }

  said[min(stuck, said.size - 1)]
}

fn stuck_at(said: [Word], fillers: Fillers, takes_whole_words: Bool) -> Size? {
  var whole = dictation.of_words(said, fillers, takes_whole_words, [])
  readings = graph.fit(edit whole, shape.anything)
  if readings.has_path() { none } else { whole.words_before(readings.terms_reached) }
}

type Reader {
  said: [Word],
  keys: [Text],
  fillers: read Fillers,
  // The roles of the words up to the end of any "no" or "sorry" that the reply begins with.
  apology: List<Role>,
  found: Reply = Reply {},
}

// What's said before a "not", and what's said after it.
data Contrast { wanted: List<Saying>, unwanted: List<Saying> }

// `choices` are those of the question. There are none if there's no question.
pub fn read(said: [Word], fillers: Fillers, takes_whole_words: Bool, choices: [Char?]) -> Reply {
  keys = words.keys(said)
  var reader = Reader { said, keys, fillers, apology: leading_correction(keys, fillers) }
  reader.add_placed_corrections()
  if not standing_place.is_in(keys, fillers) {
    reader.add_contrasts(choices, takes_whole_words)
    if not reader.found.is_understood { reader.add_plain_answers(choices) }
  }

  Reply { ..reader.found, apology_size: reader.apology.size }
}

// The roles of the words up to the end of any correction that they begin with. That may be the "no"
// that opens a reply, or the "actually" after a place.
fn leading_correction(keys: [Text], fillers: Fillers) -> List<Role> {
  var roles = List<Role>()
  while roles.size < keys.size {
    at = roles.size
    filler_end = fillers.ends_from(keys, at).max() else at
    if correction_end(keys, at) is some(end) and end >= filler_end {
      roles.grow_to(end, :correction)
    } else if filler_end > at {
      roles.grow_to(filler_end, :filler)
    } else if keys[at] == "oh" and correction_end(keys, at + 1) is not none {
      roles.push(:taken_back)
    } else {
      break
    }
  }

  last = roles.find_last_where(role => role == :correction) else return []
  roles.truncate(last + 1)
  roles
}

fn correction_end(keys: [Text], at: Size) -> Size? {
  term = try terms.known_term(keys, at)
  if term.is_correction() { term.end() } else { none }
}

// Returns the first and the last "not" from a word on, which are the ones that may stand between
// two characters. Any others are left to be clues, fillers or slips, since trying them all would
// take quadratic time.
fn outer_nots(keys: [Text], from: Size) -> List<Size> {
  all = indexes(from, keys.size).filter(at => keys[at] == "not")
  if all.size > 2 { [all[0], all[all.size - 1]] } else { all }
}

fn Reader.hear(edit self, from: Size, to: Size, takes_whole_words: Bool = false) -> List<Saying> {
  heard = picks.read(@said[from..to], @fillers, takes_whole_words)
  @note_words_read(from + heard.words_read)
  heard.sayings
}

fn Reader.note_words_read(edit self, count: Size) {
  @found.words_read = max(@found.words_read, count)
}

// Reads the rest of the reply, unless it starts again, which takes back what came before too.
fn Reader.hear_rest(edit self, from: Size, takes_whole_words: Bool = false) -> List<Saying> {
  if terms.last_restart(@keys[from..]) is not none { return [] }
  @hear(from, @said.size, takes_whole_words)
}

fn Reader.add_contrasts(edit self, choices: [Char?], takes_whole_words: Bool) {
  for at in outer_nots(@keys, @apology.size) {
    if @contrast(at, false) is some(contrast) { @add_answers(contrast, choices) }

    // With whole words, "john, not tom" is about two names, and mustn't turn a t into a j.
    if @contrast(at, takes_whole_words) is some(contrast) { @add_replacements(contrast) }
  }
}

fn Reader.contrast(edit self, not_at: Size, takes_whole_words: Bool) -> Contrast? {
  wanted = @hear(@apology.size, not_at, takes_whole_words)
  if wanted.is_empty() { return none }
  unwanted = @hear_rest(not_at + 1, takes_whole_words)
  if unwanted.is_empty() { return none }
  @found.is_understood = true
  Contrast { wanted, unwanted }
}

fn saying_of(choice: Char?, sayings: [Saying]) -> read Saying? {
  sayings.first_where(saying => saying.pick.matches(choice))
}

fn Reader.add_plain_answers(edit self, choices: [Char?]) {
  sayings = @hear(0, @said.size)
  @found.is_understood = not sayings.is_empty()
  for choice in choices {
    saying = saying_of(choice, sayings) else continue
    @found.answers.push(Answer { choice, roles: as_choosing(saying.roles) })
  }
}

// It's only an answer if what follows "not" is another choice.
fn Reader.add_answers(edit self, contrast: Contrast, choices: [Char?]) {
  refusals = contrast.unwanted.filter(saying => choices.any(choice => saying.pick.matches(choice)))
  wanted = choices.filter(choice => saying_of(choice, contrast.wanted) is not none)
  var kept = wanted.filter(choice => refusals.any(saying => not saying.pick.matches(choice)))

  // The "B" of "capital B, not B" is the other one.
  if kept.is_empty()
      and choices.any(
        choice => not wanted.has(choice) and saying_of(choice, refusals) is not none
      ) {
    kept = wanted
  }

  for choice in kept {
    saying = saying_of(choice, contrast.wanted) else panic("each choice that's kept was wanted")
    refusal = refusals.first_where(each => not each.pick.matches(choice)) else refusals[0]
    @found.answers.push(Answer { choice, roles: as_choosing(@roles_around_not(saying, refusal)) })
  }
}

fn Reader.add_replacements(edit self, contrast: Contrast) {
  for wanted in contrast.wanted {
    :character(glyph) = wanted.pick else continue
    for unwanted in contrast.unwanted {
      :character(replaced) = unwanted.pick else continue
      roles = @roles_around_not(wanted, unwanted)
      @found.corrections.push(CorrectionByPlace { target: :instead_of(replaced), glyph, roles })
    }
  }
}

fn Reader.roles_around_not(self, wanted: Saying, unwanted: Saying) -> List<Role> {
  @apology + wanted.roles + [:choosing] + as_choosing(unwanted.roles)
}

fn Reader.add_placed_corrections(edit self) {
  heard = places.read(@keys[@apology.size..], @fillers)
  if heard.words_read > 0 { @note_words_read(@apology.size + heard.words_read) }
  named = heard.named else return
  var before = @apology + named.roles
  rest = @keys[before.size..]
  if not standing_place.lasts_through(rest, @fillers) { return }
  var sayings = @hear(before.size, @said.size)

  // The place stands, so the "actually" of "the last digit is actually zero" takes nothing back.
  if sayings.is_empty() {
    before.extend(leading_correction(rest, @fillers))
    sayings = @hear(before.size, @said.size)
  }

  for saying in sayings {
    :character(glyph) = saying.pick else continue
    roles = before + saying.roles
    @found.corrections.push(CorrectionByPlace { target: :at(named.place), glyph, roles })
    @found.is_understood = true
  }
}
