// A stretch may be said again with its fixed marks only one of the times, as in "four dot six two,
// sorry, four six three". The two sayings are then compared with those marks left aside.

import ./corrections { Correction }
import ./lists { indexes }
import ./phrases { Phrase }
import ./terms { Term }

// Which of a transcript's terms name a fixed mark.
pub type Marks {
  terms: [Term],
  fixed: [u8],
  // The terms that do, and the others.
  marks: List<Size>,
  others: List<Size>,
  // How many of those that do come before each term.
  before: List<Size>,
  // How many fixed marks come before each term, with those inside written words.
  all_before: List<Int>,
}

pub fn Marks.new(terms: [Term], fixed: [u8]) -> Marks {
  var found = Marks { terms, fixed, marks: [], others: [], before: [0], all_before: [0] }
  for at, term in terms {
    is_mark = term.readings.any(reading => reading.text.size == 1 and fixed.has(reading.text[0]))
    if is_mark { found.marks.push(at) } else { found.others.push(at) }
    found.before.push(found.marks.size)
    inside = term.readings.map(reading => reading.text.bytes.count(c => fixed.has(c))).max() else 0
    found.all_before.push(found.all_before[at] + inside)
  }

  found
}

fn Marks.count(self, from: Size, to: Size) -> Int { @before[to] - @before[from] }

fn Marks.is_at(self, at: Int) -> Bool { 0 <= at < @terms.size and @count(at, at + 1) == 1 }

// The term that's this many on, not counting the marks. With 0 it's the first that's no mark.
fn Marks.other_after(self, from: Size, count: Int) -> Size? {
  @others.get(from - @before[from] + count)
}

// The first mark from a term on, or else the end.
pub fn Marks.next(self, from: Size) -> Size { @marks.get(@before[from]) else @terms.size }

// How many more marks the terms from here to the correction have than as many words after it.
pub fn Marks.surplus(self, from: Size, correction: Correction) -> Int {
  taken = @count(from, correction.stop)
  size = correction.stop - from - taken
  if size == 0 or @fixed.is_empty() { return 0 }
  last = @other_after(correction.resume, size - 1) else (@terms.size - 1)

  // A mark after the last word belongs to the second saying if the first ends with it too.
  ends_alike = @is_at(last + 1) and are_alike(@terms[correction.stop - 1], @terms[last + 1])
  end = if ends_alike { last + 2 } else { last + 1 }
  taken - (@all_before[end] - @all_before[correction.resume])
}

// Whether these terms are all that was said since a mark, which the words after the correction
// leave out.
pub fn Marks.skips_first(self, from: Size, correction: Correction) -> Bool {
  @is_at(from - 1) and @count(from, correction.stop) == 0 and not @is_at(correction.resume)
}

// Whether the two sayings differ in their marks, but end with the same word apart from those. A
// mark at an end of just one of them is like the one that's filled in to the other.
pub fn Marks.are_alike_without(self, from: Size, correction: Correction) -> Bool {
  surplus = @surplus(from, correction)
  if surplus == 0 or @is_at(from) { return false }
  if @is_at(if surplus > 0 { correction.stop - 1 } else { correction.resume }) { return true }

  size = correction.stop - from - @count(from, correction.stop)
  last = @other_after(from, size - 1) else panic("the first term is no mark")
  @other_after(correction.resume, size - 1) is some(at) and are_alike(@terms[last], @terms[at])
}

// "hundred" and "sevens" end a phrase, but have no readings of their own.
pub fn are_alike(first: Term, second: Term) -> Bool {
  first.readings.any(reading => second.readings.has(reading))
    or (first.sense is :scale(_) | :plural(_) and first.sense == second.sense)
}

// Some characters. `bare` has those that are no fixed mark, and `positions` where each is in
// `text`. `phrase_ends` has the size of `bare` after each phrase.
data Saying {
  text: List<u8> = [],
  bare: List<u8> = [],
  positions: List<Size> = [],
  phrase_ends: Set<Size> = Set(),
}

// A part of a saying, with its marks and without.
data Stretch { text: [u8], bare: [u8] }

fn Saying.stretch(self, from: Size, to: Size) -> Stretch {
  Stretch { text: @text[@positions[from]..@positions[to - 1] + 1], bare: @bare[from..to] }
}

fn Stretch.marks(self) -> Int { @text.size - @bare.size }

// The words may be grouped differently the second time, so this compares characters. It finds a
// stretch that's nearly the same on both sides of a correction, and returns how many more marks are
// inside it the first time. That's 0 if there's none, or if one has its marks both times.
pub fn Marks.surplus_in_copy(self, correction: Correction, starting_at: [List<Phrase>]) -> Int {
  if @fixed.is_empty() { return 0 }
  Correction { stop, resume, .. } = correction
  earlier = @terms[..stop].find_last_where(term => term.is_correction()) else -1
  later = @terms[resume..].find_where(term => term.is_correction()) else (@terms.size - resume)
  before = @spell(earlier + 1, stop, starting_at)
  after = @spell(resume, resume + later, starting_at)

  var found: Int? = none
  for size in reverse 2..before.bare.size + 1 {
    first = before.stretch(before.bare.size - size, before.bare.size)
    for new_size in max(2, size - 1)..min(size + 1, after.bare.size) + 1 {
      second = after.stretch(0, new_size)

      // In "551, sorry, 556 dash 1234", the 1 of the next group is alike only by accident.
      if size != new_size
          and first.bare[0] == second.bare[0]
          and not after.phrase_ends.has(new_size) {
        continue
      }

      if first.marks() == second.marks() {
        if first.marks() > 0 and differ_by_one(first.text, second.text) { return 0 }
      } else if found is none {
        // More may have changed if it's all that follows, which is less often alike by accident.
        is_all = size == new_size and size == after.bare.size
        if differ_by_one(first.bare, second.bare)
            or (is_all and share_a_third(first.bare, second.bare)) {
          found = first.marks() - second.marks()
        }
      }
    }
  }

  found else 0
}

// The characters of the terms in from..to, each time by the phrase that takes most of them.
fn Marks.spell(self, from: Size, to: Size, starting_at: [List<Phrase>]) -> Saying {
  var saying = Saying {}, next = from
  for at in from..to {
    if at < next { continue }
    phrase = starting_at[at].min_by(each => (not each.is_unbroken(), -each.to)) else continue
    next = phrase.to
    for glyph in phrase.glyphs {
      // An "oh" may be said again as "zero".
      character = if glyph.character == 'o' { '0' } else { glyph.character }
      if not @fixed.has(character) {
        saying.bare.push(character)
        saying.positions.push(saying.text.size)
      }

      saying.text.push(character)
    }

    saying.phrase_ends.add(saying.bare.size)
  }

  saying
}

// Whether one character at most was changed, added or left out. The sizes are that near already.
fn differ_by_one(first: [u8], second: [u8]) -> Bool {
  longer = max(first.size, second.size)
  var same: Size = 0
  while same < longer - 1 and first[same] == second[same] { same += 1 }
  first.last_items(longer - same - 1) == second.last_items(longer - same - 1)
}

fn share_a_third(first: [u8], second: [u8]) -> Bool {
  3 * indexes(0, first.size).count(at => first[at] == second[at]) >= first.size
}
