// Glyphs that are clear are heard as their code, if it has the shape, and never as another. That's
// if no marks are filled in.

part of shape

internal proof fn clear_glyphs_have_one_code(
  shape: Shape,
  glyphs: [Glyph],
  code: [u8],
  other: [u8],
) {
  require shape.describes(code), shape.are_clear(glyphs, code), not shape.fills_marks
  claim shape.hears(glyphs, other) == (other == code)

  prove every runs in shape.forms {
    (if can_hear(runs, none, 0, 0, glyphs, other) { other == code })
      and if can_cut(runs, runs.size, code, code.size) { can_hear(runs, none, 0, 0, glyphs, code) }
  } by {
    if can_hear(runs, none, 0, 0, glyphs, other) {
      only_code_is_heard(runs, 0, 0, glyphs, code, other)
    }

    if can_cut(runs, runs.size, code, code.size) {
      cut_code_is_heard(runs, runs.size, glyphs, code, code.size)
    }
  }
}

spec fn are_clear_in(runs: [Run], glyphs: [Glyph], code: [u8]) -> Bool {
  glyphs.size == code.size and every at, glyph in glyphs {
    every run in runs {
      glyph.within(run.allowed) == if run.allowed.has(code[at]) { some(code[at]) } else { none }
    }
  }
}

proof fn only_code_is_heard(
  runs: [Run],
  index: Int,
  count: Int,
  glyphs: [Glyph],
  code: [u8],
  other: [u8],
) {
  require are_clear_in(runs, glyphs, code), can_hear(runs, none, index, count, glyphs, other)
  decreases (other.size, runs.size - index)
  claim other == code

  if index < 0 or index >= runs.size { return }
  if count >= runs[index].least and can_hear(runs, none, index + 1, 0, glyphs, other) {
    only_code_is_heard(runs, index + 1, 0, glyphs, code, other)
  } else {
    only_code_is_heard(runs, index, count + 1, glyphs[1..], code[1..], other[1..])
  }
}

// Works back through the runs, given that those from `count` on hear code[end..].
proof fn cut_code_is_heard(runs: [Run], count: Int, glyphs: [Glyph], code: [u8], end: Int) {
  require are_clear_in(runs, glyphs, code), 0 <= count <= runs.size, 0 <= end <= code.size
  require can_cut(runs, count, code, end),
    can_hear(runs, none, count, 0, glyphs[end..], code[end..])
  decreases count
  claim can_hear(runs, none, 0, 0, glyphs, code)

  if count == 0 { return }
  prove every start in 0..end + 1 {
    if is_run(runs[count - 1], code, start, end) and can_cut(runs, count - 1, code, start) {
      can_hear(runs, none, 0, 0, glyphs, code)
    }
  } by {
    run_is_heard(runs, count - 1, glyphs, code, start, start, end)
    cut_code_is_heard(runs, count - 1, glyphs, code, start)
  }
}

proof fn run_is_heard(
  runs: [Run],
  index: Int,
  glyphs: [Glyph],
  code: [u8],
  start: Int,
  at: Int,
  end: Int,
) {
  require are_clear_in(runs, glyphs, code), 0 <= index < runs.size, start <= at <= end
  require is_run(runs[index], code, start, end),
    can_hear(runs, none, index + 1, 0, glyphs[end..], code[end..])
  decreases end - at
  claim can_hear(runs, none, index, at - start, glyphs[at..], code[at..])

  if at < end { run_is_heard(runs, index, glyphs, code, start, at + 1, end) }
}
