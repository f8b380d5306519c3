// The shape that a code is expected to have, such as two letters and five digits.

part proofs/shape, proofs/clear_glyphs, proofs/added_marks

import ./pattern
import ./phrases { Glyph }
import ./unsaid_marks { Filling, WrittenMarks, filling_after, may_fill }

// A stretch of a code whose characters all come from one set. It has no upper limit if `most` is
// none.
pub type Run { pub readonly allowed: AsciiSet, least: Size, most: Size?, fixed_mark: u8? }
  claim every c: u8 {
    (@fixed_mark == c) == is_fixed_mark(c, @allowed, @least, @most)
  }
  claim if @fixed_mark is some(mark) { is_fixed_mark(mark, @allowed, @least, @most) }

// A fixed mark allows just one character, neither a letter nor a digit, an exact number of times.
spec fn is_fixed_mark(c: u8, allowed: AsciiSet, least: Size, most: Size?) -> Bool {
  most == least
    and not c.is_letter()
    and not c.is_digit()
    and every other: u8 { allowed.has(other) == (other == c) }
}

internal fn Run.new(allowed: AsciiSet, least: Size, most: Size?) -> Run {
  only = if most == least { only_member(allowed) } else { none }
  is_mark = only is some(c) and not c.is_letter() and not c.is_digit()
  Run { allowed, least, most, fixed_mark: if is_mark { only } else { none } }
}

fn only_member(set: AsciiSet) -> u8? {
  claim every c: u8 {
    (result == c) == every other: u8 { set.has(other) == (other == c) }
  }

  var found: u8? = none
  for c in 0..128 {
    invariant every other: u8 { (found == other) == (other < c and set.has(other)) }

    if not set.has(u8(c)) { continue }
    if found is not none { return none }
    found = u8(c)
  }

  found
}

// A code fits a shape if it can be cut into the runs of any one of its forms.
pub type Shape {
  internal forms: List<List<Run>>,
  pub readonly takes_whole_words: Bool,
  // No two dots may be in a row, which a pattern can't say. Otherwise "dot com, sorry, dot org"
  // could end an address with "..org".
  has_single_dots: Bool = false,
  // It has fixed marks, and a speaker may leave them out (see unsaid_marks.stet).
  internal fills_marks: Bool = false,
}

// Makes a shape from a pattern such as `[A-Z]{2}\d{5}`, which has to match the whole code. With
// `whole_words`, the speaker may say a word such as "smith" and not spell it.
pub fn Shape.new(text: Str, whole_words: Bool = false) -> Shape fails pattern.PatternError {
  claim if succeeds {
    result.fills_marks == any runs in result.forms {
      any run in runs { run.fixed_mark is not none }
    }
  }

  forms = pattern.read(text)
  fills_marks = forms.any(runs => runs.any(run => run.fixed_mark is not none))
  Shape { forms, takes_whole_words: whole_words, fills_marks }
}

// The shape of an ordinary email address, in which whole words may be said. Nothing is filled in.
pub fn Shape.email() -> Shape {
  claim not result.fills_marks

  edge = `[\w%+'-]`
  domain = `[A-Za-z0-9][A-Za-z0-9.-]*\.[A-Za-z]{2,}`
  forms = pattern.read("{edge}@{domain}|{edge}[\\w.%+'-]*{edge}@{domain}") catch e {
    panic("the pattern is valid: {e}")
  }

  Shape { forms, takes_whole_words: true, has_single_dots: true }
}

internal const one_character: Shape = Shape.new(".") catch e { panic("the pattern is valid: {e}") }
internal const anything: Shape = Shape.new(".*") catch e { panic("the pattern is valid: {e}") }

// The marks that may be filled in somewhere. This is no method, so that the package's callers can't
// use it.
pub fn marks_to_fill(shape: Shape) -> List<u8> {
  if not shape.fills_marks { return [] }
  shape.forms.flat_map(runs => runs.filter_map(run => run.fixed_mark))
}

// The same shape, for a code whose marks all have to be there.
internal fn Shape.without_filling(self) -> Shape { Shape { ..copy self, fills_marks: false } }

pub fn Shape.fits(self, code: Str) -> Bool {
  claim result == @describes(code.bytes)

  if @has_single_dots and has_double_dot(code.bytes) { return false }
  @forms.any(runs => fills(runs, code.bytes))
}

// What it means for a code to have this shape.
pub spec fn Shape.describes(self, code: [u8]) -> Bool {
  (any runs in @forms { can_cut(runs, runs.size, code, code.size) })
    and if @has_single_dots {
      every at in 1..code.size { code[at - 1] != '.' or code[at] != '.' }
    }
}

// Whether code[..end] can be cut into the first `count` runs.
spec fn can_cut(runs: [Run], count: Int, code: [u8], end: Int) -> Bool {
  if count <= 0 or count > runs.size { return end == 0 }
  any start in 0..end + 1 {
    is_run(runs[count - 1], code, start, end) and can_cut(runs, count - 1, code, start)
  }
}

spec fn is_run(run: Run, code: [u8], start: Int, end: Int) -> Bool {
  0 <= start
    and start + run.least <= end <= code.size
    and (if run.most is some(most) { end - start <= most })
    and every at in start..end { run.allowed.has(code[at]) }
}

// What it means for some glyphs to be this code, in this shape. The run that a letter falls in
// settles its case, if that wasn't said. A fixed mark may have no glyph, unless the glyph
// before it bars that.
internal spec fn Shape.hears(self, glyphs: [Glyph], code: [u8]) -> Bool {
  (any runs in @forms {
    can_hear(runs, @filling(WrittenMarks {}), 0, 0, glyphs, code)
  }) and @allows_dots(false, code)
}

spec fn Shape.filling(self, barred: WrittenMarks) -> Filling {
  if @fills_marks { barred } else { none }
}

// Whether the glyphs give the code in runs[index..], of which the first has `count` characters
// already.
spec fn can_hear(
  runs: [Run],
  filling: Filling,
  index: Int,
  count: Int,
  glyphs: [Glyph],
  code: [u8],
) -> Bool {
  decreases (code.size, runs.size - index)

  if index < 0 or index >= runs.size { return glyphs.is_empty() and code.is_empty() }
  run = runs[index]
  (count >= run.least and can_hear(runs, filling, index + 1, 0, glyphs, code))
    or (glyphs.size > 0
      and code.size > 0
      and (if run.most is some(most) { count < most })
      and glyphs[0].within(run.allowed) == code[0]
      and can_hear(
        runs,
        filling_after(filling, glyphs[0].barred),
        index,
        count + 1,
        glyphs[1..],
        code[1..],
      ))
    or (code.size > 0
      and may_fill(filling, code[0])
      and count < run.least
      and run.fixed_mark == code[0]
      and can_hear(runs, filling, index, count + 1, glyphs, code[1..]))
}

// Whether the code has each of the glyphs, in order and in either case, and besides them only fixed
// marks of the shape that aren't barred where they stand. `barred` is for those before the first
// glyph.
pub spec fn only_adds_marks(
  shape: Shape,
  barred: WrittenMarks,
  glyphs: [Glyph],
  code: [u8],
) -> Bool {
  decreases code.size

  c = code.first() else return glyphs.is_empty()
  is_said = glyphs.size > 0 and glyphs[0].character.lower_ascii() == c.lower_ascii()
  may_be_added = shape.fills_marks
    and not barred.has(c)
    and not c.is_letter()
    and not c.is_digit()
    and any runs in shape.forms {
      any run in runs { is_fixed_mark(c, run.allowed, run.least, run.most) }
    }

  (is_said and only_adds_marks(shape, glyphs[0].barred, glyphs[1..], code[1..]))
    or (may_be_added and only_adds_marks(shape, barred, glyphs, code[1..]))
}

spec fn Shape.allows_dots(self, follows_dot: Bool, code: [u8]) -> Bool {
  if @has_single_dots {
    not (follows_dot and code.first() == '.')
      and every at in 1..code.size { code[at - 1] != '.' or code[at] != '.' }
  }
}

// Whether each run hears the glyph as this character if it allows that, and otherwise not at all.
internal spec fn Shape.is_clear(self, glyph: Glyph, character: u8) -> Bool {
  every runs in @forms {
    every run in runs {
      glyph.within(run.allowed) == if run.allowed.has(character) { some(character) } else { none }
    }
  }
}

internal spec fn Shape.are_clear(self, glyphs: [Glyph], code: [u8]) -> Bool {
  glyphs.size == code.size and every at, glyph in glyphs { @is_clear(glyph, code[at]) }
}

fn has_double_dot(code: [u8]) -> Bool {
  any at in 1..code.size { code[at - 1] == '.' and code[at] == '.' }
}

fn fills(runs: [Run], code: [u8]) -> Bool {
  claim result == can_cut(runs, runs.size, code, code.size)

  var ends = List.filled(code.size + 1, false)
  ends[0] = true
  for count, run in runs {
    invariant every end in 0..code.size + 1 { ends[end] == can_cut(runs, count, code, end) }

    ends = ends_of(run, code, ends)
  }

  ends[code.size]
}

// Given the positions at which a run may start, returns those at which it may end.
fn ends_of(run: Run, code: [u8], starts: [Bool]) -> List<Bool> {
  require starts.size == code.size + 1
  claim result.size == starts.size
  claim every end in 0..result.size { result[end] == can_end(run, code, starts, end) }

  // Of the starts that leave enough characters, only the latest matters, since an earlier one makes
  // a longer run that includes it.
  var ends = List<Bool>(), latest_start = -1, allowed_from = 0
  for end in 0..code.size + 1 {
    invariant latest_start == -1 or (0 <= latest_start < end - run.least and starts[latest_start])
    invariant every start in latest_start + 1..end - run.least { not starts[start] }
    invariant allowed_from == 0
      or (0 < allowed_from < end and not run.allowed.has(code[allowed_from - 1]))
    invariant every at in allowed_from..end - 1 { run.allowed.has(code[at]) }

    if end > 0 and not run.allowed.has(code[end - 1]) { allowed_from = end }
    if end >= run.least and starts[end - run.least] { latest_start = end - run.least }
    is_end = latest_start >= allowed_from and run.has_room_for(end - latest_start)
    ends.push(is_end)
  }

  ends
}

spec fn can_end(run: Run, code: [u8], starts: [Bool], end: Int) -> Bool {
  any start in 0..end + 1 {
    is_run(run, code, start, end) and start < starts.size and starts[start]
  }
}

fn Run.has_room_for(self, count: Int) -> Bool {
  @most is none or (@most is some(most) and count <= most)
}

// A point that a code has got to in a shape: `count` characters into one run of one form.
// `follows_dot` is only ever set in a shape that has single dots. `barred` is that of the last
// glyph.
internal data Point {
  form: Size,
  run: Size,
  count: Size,
  follows_dot: Bool = false,
  barred: WrittenMarks = WrittenMarks {},
}

// One way to carry on from a point, with any one of the allowed characters.
internal data Step { allowed: AsciiSet, to: Point }

internal fn Step.barring(self, barred: WrittenMarks) -> Point { Point { ..@to, barred } }

// Like `hears`, for the rest of a code that has got to a point.
internal spec fn Shape.hears_from(self, point: Point, glyphs: [Glyph], code: [u8]) -> Bool {
  point.form < @forms.size
    and can_hear(@forms[point.form], @filling(point.barred), point.run, point.count, glyphs, code)
    and @allows_dots(point.follows_dot, code)
}

// Whether a glyph that's heard as this character leads from one point to another.
internal spec fn Shape.can_step(self, from: Point, glyph: Glyph, character: u8, to: Point) -> Bool {
  opaque

  runs = @forms.get(from.form) else return false
  run = runs.get(to.run) else return false
  count = from.count_in(to.run)
  to.form == from.form
    and from.run <= to.run
    and (every index in from.run..to.run { runs[index].least <= from.count_in(index) })
    and (if run.most is some(most) { count < most })
    and to.count == (if run.most is none { min(count + 1, run.least) } else { count + 1 })
    and glyph.within(run.allowed) == character
    and to.follows_dot == (@has_single_dots and character == '.')
    and not (from.follows_dot and to.follows_dot)
    and to.barred == glyph.barred
}

// Whether filling in a mark leads from one point to another.
internal spec fn Shape.can_fill(self, from: Point, mark: u8, to: Point) -> Bool {
  @can_step(from, Glyph { character: mark, barred: from.barred }, mark, to) and @fills_in(mark, to)
}

internal spec fn Shape.fills_in(self, mark: u8, to: Point) -> Bool {
  runs = @forms.get(to.form) else return false
  may_fill(@filling(to.barred), mark) and runs.get(to.run) is some(run) and run.fixed_mark == mark
}

spec fn Point.count_in(self, run: Int) -> Int {
  if run == @run { @count } else { 0 }
}

internal spec fn offer(steps: [Step], glyph: Glyph, character: u8, to: Point) -> Bool {
  any step in steps {
    step.barring(glyph.barred) == to and glyph.within(step.allowed) == character
  }
}

internal spec fn Shape.starts_at(self, point: Point) -> Bool {
  point.form < @forms.size
    and point.run == 0
    and point.count == 0
    and not point.follows_dot
    and point.barred == WrittenMarks {}
}

internal fn Shape.starts(self) -> List<Point> {
  List.filled_by(@forms.size, form => Point { form, run: 0, count: 0 })
}

internal fn Shape.steps(self, from: Point) -> List<Step> {
  claim every glyph: Glyph, character: u8, to: Point {
    offer(result, glyph, character, to) == @can_step(from, glyph, character, to)
  }

  runs = @forms[from.form]
  var steps = List<Step>(), count = from.count
  for index in from.run..runs.size {
    invariant count == from.count_in(index)
    invariant every before in from.run..index { runs[before].least <= from.count_in(before) }
    invariant every glyph: Glyph, character: u8, to: Point {
      offer(steps, glyph, character, to)
        == (to.run < index and @can_step(from, glyph, character, to))
    }

    run = runs[index]
    if run.has_room_for(count + 1) {
      // With no upper limit, all counts from the least upward are the same point.
      next = if run.most is none { min(count + 1, run.least) } else { count + 1 }
      to = Point { form: from.form, run: index, count: next }
      if @has_single_dots and run.allowed.has('.') {
        steps.push(Step { allowed: run.allowed.without("."), to })
        if not from.follows_dot {
          steps.push(Step { allowed: ".", to: Point { ..to, follows_dot: true } })
        }
      } else {
        steps.push(Step { allowed: run.allowed, to })
      }
    }

    if count < run.least { break }
    count = 0
  }

  steps
}

// The mark that may be filled in to get to a point.
internal fn Shape.mark_to_fill(self, to: Point) -> u8? {
  claim every mark: u8 { (result == mark) == @fills_in(mark, to) }
  claim if result is some(mark) { not mark.is_letter() }

  if not @fills_marks { return none }
  mark = try @forms[to.form][to.run].fixed_mark
  if to.barred.has(mark) { none } else { mark }
}

internal fn Shape.can_end_at(self, point: Point) -> Bool {
  claim result == @hears_from(point, [], [])

  runs = @forms[point.form]
  every index in point.run..runs.size {
    runs[index].least <= if index == point.run { point.count } else { 0 }
  }
}
