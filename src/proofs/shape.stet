// Stepping from point to point hears the same codes as the shape does.

part of shape

// In a run with no upper limit, all counts from the least upward are alike.
proof fn full_counts_are_alike(
  runs: [Run],
  filling: Filling,
  index: Int,
  a: Int,
  b: Int,
  glyphs: [Glyph],
  code: [u8],
) {
  require 0 <= index < runs.size,
    runs[index].most is none,
    a >= runs[index].least,
    b >= runs[index].least
  decreases code.size
  claim can_hear(runs, filling, index, a, glyphs, code)
    == can_hear(runs, filling, index, b, glyphs, code)

  if glyphs.size > 0 and code.size > 0 {
    full_counts_are_alike(
      runs,
      filling_after(filling, glyphs[0].barred),
      index,
      a + 1,
      b + 1,
      glyphs[1..],
      code[1..],
    )
  }
}

// The run that the next character falls in.
spec fn next_run(
  runs: [Run],
  filling: Filling,
  index: Int,
  count: Int,
  glyphs: [Glyph],
  code: [u8],
) -> Int {
  decreases runs.size - index

  if 0 <= index < runs.size
      and count >= runs[index].least
      and can_hear(runs, filling, index + 1, 0, glyphs, code) {
    next_run(runs, filling, index + 1, 0, glyphs, code)
  } else {
    index
  }
}

internal proof fn step_is_heard(shape: Shape, from: Point, to: Point, glyphs: [Glyph], code: [u8]) {
  require glyphs.size > 0, code.size > 0, shape.can_step(from, glyphs[0], code[0], to)
  require shape.hears_from(to, glyphs[1..], code[1..])
  claim shape.hears_from(from, glyphs, code)

  runs = shape.forms[from.form]
  count = from.count_in(to.run)
  if to.count != count + 1 {
    full_counts_are_alike(
      runs,
      shape.filling(to.barred),
      to.run,
      to.count,
      count + 1,
      glyphs[1..],
      code[1..],
    )
  }

  full_runs_are_passed(runs, shape.filling(from.barred), from.run, from.count, to.run, glyphs, code)
}

internal proof fn filled_mark_is_heard(
  shape: Shape,
  from: Point,
  to: Point,
  glyphs: [Glyph],
  code: [u8],
) {
  require code.size > 0, shape.can_fill(from, code[0], to), shape.hears_from(to, glyphs, code[1..])
  claim shape.hears_from(from, glyphs, code)

  full_runs_are_passed(
    shape.forms[from.form],
    from.barred,
    from.run,
    from.count,
    to.run,
    glyphs,
    code,
  )
}

proof fn full_runs_are_passed(
  runs: [Run],
  filling: Filling,
  index: Int,
  count: Int,
  to: Int,
  glyphs: [Glyph],
  code: [u8],
) {
  require 0 <= index <= to < runs.size
  require every between in index..to {
    runs[between].least <= if between == index { count } else { 0 }
  }

  require can_hear(runs, filling, to, if to == index { count } else { 0 }, glyphs, code)
  decreases to - index
  claim can_hear(runs, filling, index, count, glyphs, code)

  if index < to {
    full_runs_are_passed(runs, filling, index + 1, 0, to, glyphs, code)
  }
}

// Whether the code may go on with a mark that's filled in.
internal spec fn Shape.fills_next(self, from: Point, glyphs: [Glyph], code: [u8]) -> Bool {
  code.size > 0 and any to: Point {
    @can_fill(from, code[0], to) and @hears_from(to, glyphs, code[1..])
  }
}

internal proof fn heard_code_has_step(shape: Shape, from: Point, glyphs: [Glyph], code: [u8]) {
  require glyphs.size > 0 or code.size > 0, shape.hears_from(from, glyphs, code)
  require not shape.fills_next(from, glyphs, code)
  claim glyphs.size > 0 and code.size > 0
  claim any to: Point {
    shape.can_step(from, glyphs[0], code[0], to) and shape.hears_from(to, glyphs[1..], code[1..])
  }

  runs = shape.forms[from.form]
  index = next_run(runs, shape.filling(from.barred), from.run, from.count, glyphs, code)
  next_run_takes_it(runs, shape.filling(from.barred), from.run, from.count, glyphs, code)
  run = runs[index]
  count = from.count_in(index)
  next = if run.most is none { min(count + 1, run.least) } else { count + 1 }
  is_unsaid = takes_unsaid(runs, shape.filling(from.barred), index, count, glyphs, code)
  to = Point {
    form: from.form,
    run: index,
    count: next,
    follows_dot: shape.has_single_dots and code[0] == '.',
    barred: if is_unsaid { from.barred } else { glyphs[0].barred },
  }

  if is_unsaid {
    // This contradicts the `require` that no mark is filled in next.
    prove shape.can_fill(from, code[0], to) and shape.hears_from(to, glyphs, code[1..])
    return
  }

  if next != count + 1 {
    full_counts_are_alike(
      runs,
      shape.filling(to.barred),
      index,
      next,
      count + 1,
      glyphs[1..],
      code[1..],
    )
  }

  // So `to` is the point that's claimed.
  prove shape.can_step(from, glyphs[0], code[0], to)
    and shape.hears_from(to, glyphs[1..], code[1..])
}

spec fn takes_unsaid(
  runs: [Run],
  filling: Filling,
  index: Int,
  count: Int,
  glyphs: [Glyph],
  code: [u8],
) -> Bool {
  code.size > 0
    and may_fill(filling, code[0])
    and runs.get(index) is some(run)
    and run.fixed_mark == code[0]
    and can_hear(runs, filling, index, count + 1, glyphs, code[1..])
}

proof fn next_run_takes_it(
  runs: [Run],
  filling: Filling,
  index: Int,
  count: Int,
  glyphs: [Glyph],
  code: [u8],
) {
  require index >= 0,
    glyphs.size > 0 or code.size > 0,
    can_hear(runs, filling, index, count, glyphs, code)
  decreases runs.size - index

  spec to = next_run(runs, filling, index, count, glyphs, code)
  spec had = if to == index { count } else { 0 }
  claim index <= to < runs.size and code.size > 0
  claim every between in index..to {
    runs[between].least <= if between == index { count } else { 0 }
  }

  claim if runs[to].most is some(most) { had < most }
  claim takes_unsaid(runs, filling, to, had, glyphs, code)
    or (glyphs.size > 0
      and glyphs[0].within(runs[to].allowed) == code[0]
      and can_hear(
        runs,
        filling_after(filling, glyphs[0].barred),
        to,
        had + 1,
        glyphs[1..],
        code[1..],
      ))

  if count >= runs[index].least and can_hear(runs, filling, index + 1, 0, glyphs, code) {
    next_run_takes_it(runs, filling, index + 1, 0, glyphs, code)
  }
}

// Whatever the shape hears has the shape.
internal proof fn heard_code_fits(shape: Shape, glyphs: [Glyph], code: [u8]) {
  require shape.hears(glyphs, code)
  claim shape.describes(code)

  prove every runs in shape.forms {
    if can_hear(runs, shape.filling(WrittenMarks {}), 0, 0, glyphs, code) {
      can_cut(runs, runs.size, code, code.size)
    }
  } by {
    heard_code_can_be_cut(runs, shape.filling(WrittenMarks {}), 0, glyphs, code, 0, 0)
  }
}

// The earlier runs end at `start`, and this one has got to `at`.
proof fn heard_code_can_be_cut(
  runs: [Run],
  filling: Filling,
  index: Int,
  glyphs: [Glyph],
  code: [u8],
  start: Int,
  at: Int,
) {
  require 0 <= index <= runs.size, 0 <= start <= at <= code.size, can_cut(runs, index, code, start)
  require if index == runs.size {
    at == start
  } else {
    (if runs[index].most is some(most) { at - start <= most })
      and every inside in start..at { runs[index].allowed.has(code[inside]) }
  }

  require can_hear(runs, filling, index, at - start, glyphs, code[at..])
  decreases (code.size - at, runs.size - index)
  claim can_cut(runs, runs.size, code, code.size)

  if index < runs.size {
    if at - start >= runs[index].least
        and can_hear(runs, filling, index + 1, 0, glyphs, code[at..]) {
      heard_code_can_be_cut(runs, filling, index + 1, glyphs, code, at, at)
    } else if at - start < runs[index].least
        and takes_unsaid(runs, filling, index, at - start, glyphs, code[at..]) {
      heard_code_can_be_cut(runs, filling, index, glyphs, code, start, at + 1)
    } else {
      heard_code_can_be_cut(
        runs,
        filling_after(filling, glyphs[0].barred),
        index,
        glyphs[1..],
        code,
        start,
        at + 1,
      )
    }
  }
}

internal proof fn heard_code_has_start(shape: Shape, glyphs: [Glyph], code: [u8]) {
  require shape.hears(glyphs, code)
  claim any point: Point {
    shape.starts_at(point) and shape.hears_from(point, glyphs, code)
  }

  form = shape.forms.find_where(
    runs => can_hear(runs, shape.filling(WrittenMarks {}), 0, 0, glyphs, code)
  ) else 0
  start = Point { form, run: 0, count: 0 }
  prove shape.starts_at(start) and shape.hears_from(start, glyphs, code)
}
