// Decides whether the words after a correction say a stretch again. There are two tests:
// - `Retakes.of` compares one slip with what follows, word by word, and finds the second of
//   README.md's amounts.
// - `Retakes.near_copy` compares the characters on the two sides of a correction, however they're
//   grouped into words. It only finds a retake whose fixed marks are said one of the times, as in
//   "12.34, sorry, 235", and doesn't say which term that starts at.

import ./corrections { Correction, Slip }
import ./lists { indexes }
import ./phrase_index { PhraseIndex }
import ./terms { Term }

pub type Retakes { terms: [Term], index: read PhraseIndex, fixed: [u8], marks: Marks }

pub fn Retakes.new(terms: [Term], index: PhraseIndex, fixed_marks: [u8]) -> Retakes {
  Retakes { terms, index, fixed: fixed_marks, marks: Marks.new(terms, fixed_marks) }
}

// Whether a slip is said again as it stands, or only if some fixed marks are left aside.
pub type Retake = as_said | marks_aside

// Returns none if the slip isn't said again. It mustn't be longer than all that follows, apart from
// its `unsaid_marks`.
pub fn Retakes.of(self, slip: Slip) -> Retake? {
  if @starts_alike(slip) or @ends_alike(slip) {
    following = @index.characters_from[slip.correction.resume]
    return if slip.size <= following { :as_said } else { :marks_aside }
  }

  if @is_alike_but_for_marks(slip) or @lacks_only_first_mark(slip) { :marks_aside } else { none }
}

// How many of a slip's fixed marks aren't said again.
pub fn Retakes.unsaid_marks(self, slip: Slip) -> Int { max(@surplus(slip), 0) }

// Whether what follows starts with the same character as the slip.
fn Retakes.starts_alike(self, slip: Slip) -> Bool {
  @index.starting_at[slip.from].any(before => {
    @index.starting_at[slip.correction.resume].any(
      after => after.glyphs[0].character == before.glyphs[0].character
    )
  })
}

// Whether what follows has the slip's last term, after as many others.
fn Retakes.ends_alike(self, slip: Slip) -> Bool {
  last = slip.correction.stop - 1
  counterpart = @terms.get(slip.correction.resume + last - slip.from) else return false
  are_alike(@terms[last], counterpart)
}

// Whether the two sayings differ in their marks, but end with the same word apart from those. A
// mark at an end of just one of them is like the one that's filled in to the other.
fn Retakes.is_alike_but_for_marks(self, slip: Slip) -> Bool {
  Correction { stop, resume, .. } = slip.correction
  surplus = @surplus(slip)
  if surplus == 0 or @marks.is_at(slip.from) { return false }
  if @marks.is_at(if surplus > 0 { stop - 1 } else { resume }) { return true }

  size = stop - slip.from - @marks.count(slip.from, stop)
  last = @marks.other_after(slip.from, size - 1) else panic("the first term is no mark")
  @marks.other_after(resume, size - 1) is some(at) and are_alike(@terms[last], @terms[at])
}

// Whether the slip is all that was said since a mark, which what follows leaves out, as in "K H
// dash six seven, sorry, 57". What follows needs as many characters before its own next mark.
fn Retakes.lacks_only_first_mark(self, slip: Slip) -> Bool {
  Correction { stop, resume, .. } = slip.correction
  @marks.is_at(slip.from - 1)
    and @marks.count(slip.from, stop) == 0
    and not @marks.is_at(resume)
    and slip.size <= @index.characters_from[resume] - @index.characters_from[@marks.next(resume)]
}

// How many more marks the slip has than as many words after the correction.
fn Retakes.surplus(self, slip: Slip) -> Int {
  Correction { stop, resume, .. } = slip.correction
  taken = @marks.count(slip.from, stop)
  size = stop - slip.from - taken
  if size == 0 or @fixed.is_empty() { return 0 }
  last = @marks.other_after(resume, size - 1) else (@terms.size - 1)

  // A mark after the last word belongs to the second saying if the first ends with it too.
  ends_with_mark = @marks.is_at(last + 1) and are_alike(@terms[stop - 1], @terms[last + 1])
  end = if ends_with_mark { last + 2 } else { last + 1 }
  taken - (@marks.all_before[end] - @marks.all_before[resume])
}

// "hundred" and "sevens" end a phrase, but have no readings of their own.
fn are_alike(first: Term, second: Term) -> Bool {
  first.readings.any(reading => second.readings.has(reading))
    or (first.sense is :scale(_) | :plural(_) and first.sense == second.sense)
}

// Finds a stretch that's nearly the same on both sides of a correction but for its fixed marks, and
// returns how many more are inside it the first time, which may be negative. It returns none if
// there's no such stretch, or if one has its marks both times.
pub fn Retakes.near_copy(self, correction: Correction) -> Int? {
  if @fixed.is_empty() { return none }
  Correction { stop, resume, .. } = correction
  earlier = @terms[..stop].find_last_where(term => term.is_correction()) else -1
  later = @terms[resume..].find_where(term => term.is_correction()) else (@terms.size - resume)
  before = @spell(earlier + 1, stop)
  after = @spell(resume, resume + later)

  var found: Int? = none
  for size in reverse 2..before.bare.size + 1 {
    first = before.stretch(before.bare.size - size, before.bare.size)
    for new_size in max(2, size - 1)..min(size + 1, after.bare.size) + 1 {
      second = after.stretch(0, new_size)

      // In "551, sorry, 556 dash 1234", the 1 of the next group is alike only by accident.
      if size != new_size
          and first.bare[0] == second.bare[0]
          and not after.phrase_ends.has(new_size) {
        continue
      }

      if first.marks() == second.marks() {
        if first.marks() > 0 and differ_by_one(first.text, second.text) { return none }
      } else if found is none {
        // More may have changed if it's all that follows, which is less often alike by accident.
        is_all = size == new_size and size == after.bare.size
        if differ_by_one(first.bare, second.bare)
            or (is_all and share_a_third(first.bare, second.bare)) {
          found = first.marks() - second.marks()
        }
      }
    }
  }

  found
}

// The characters on one side of a correction. `bare` has those that are no fixed mark, and
// `positions` where each is in `text`. `phrase_ends` has the size of `bare` after each phrase.
data Side {
  text: List<u8> = [],
  bare: List<u8> = [],
  positions: List<Size> = [],
  phrase_ends: Set<Size> = Set(),
}

// A part of a side, with its marks and without.
data Stretch { text: [u8], bare: [u8] }

fn Side.stretch(self, from: Size, to: Size) -> Stretch {
  Stretch { text: @text[@positions[from]..@positions[to - 1] + 1], bare: @bare[from..to] }
}

fn Stretch.marks(self) -> Int { @text.size - @bare.size }

// The characters of the terms in from..to, each time by the phrase that takes most of them.
fn Retakes.spell(self, from: Size, to: Size) -> Side {
  var side = Side {}, next = from
  for at in from..to {
    if at < next { continue }
    phrase = @index.starting_at[at].min_by(each => (not each.is_unbroken(), -each.to)) else continue
    next = phrase.to
    for glyph in phrase.glyphs {
      // An "oh" may be said again as "zero".
      character = if glyph.character == 'o' { '0' } else { glyph.character }
      if not @fixed.has(character) {
        side.bare.push(character)
        side.positions.push(side.text.size)
      }

      side.text.push(character)
    }

    side.phrase_ends.add(side.bare.size)
  }

  side
}

// Whether one character at most was changed, added or left out. The sizes are that near already.
fn differ_by_one(first: [u8], second: [u8]) -> Bool {
  longer = max(first.size, second.size)
  var same: Size = 0
  while same < longer - 1 and first[same] == second[same] { same += 1 }
  first.last_items(longer - same - 1) == second.last_items(longer - same - 1)
}

fn share_a_third(first: [u8], second: [u8]) -> Bool {
  3 * indexes(0, first.size).count(at => first[at] == second[at]) >= first.size
}

// Which of a transcript's terms name a fixed mark.
type Marks {
  term_count: Size,
  // The terms that do, and the others.
  marks: List<Size> = [],
  others: List<Size> = [],
  // How many of those that do come before each term.
  before: List<Size> = [0],
  // How many fixed marks come before each term, with those inside written words.
  all_before: List<Int> = [0],
}

fn Marks.new(terms: [Term], fixed: [u8]) -> Marks {
  var found = Marks { term_count: terms.size }
  for at, term in terms {
    is_mark = term.readings.any(reading => reading.text.size == 1 and fixed.has(reading.text[0]))
    if is_mark { found.marks.push(at) } else { found.others.push(at) }
    found.before.push(found.marks.size)
    inside = term.readings.map(reading => reading.text.bytes.count(c => fixed.has(c))).max() else 0
    found.all_before.push(found.all_before[at] + inside)
  }

  found
}

fn Marks.count(self, from: Size, to: Size) -> Int { @before[to] - @before[from] }

fn Marks.is_at(self, at: Int) -> Bool { 0 <= at < @term_count and @count(at, at + 1) == 1 }

// The term that's this many on, not counting the marks. With 0 it's the first that's no mark.
fn Marks.other_after(self, from: Size, count: Int) -> Size? {
  @others.get(from - @before[from] + count)
}

// The first mark from a term on, or else the end.
fn Marks.next(self, from: Size) -> Size { @marks.get(@before[from]) else @term_count }
