// A shape hears all that was said, and adds nothing but its fixed marks.

part of shape

// `heard_as` is the shape itself, or the same with the filling turned off.
internal proof fn heard_code_only_adds_marks(
  shape: Shape,
  heard_as: Shape,
  glyphs: [Glyph],
  code: [u8],
) {
  require heard_as == shape or heard_as == shape.without_filling(), heard_as.hears(glyphs, code)
  claim only_adds_marks(shape, WrittenMarks {}, glyphs, code)

  prove every form, runs in shape.forms {
    if can_hear(runs, heard_as.filling(WrittenMarks {}), 0, 0, glyphs, code) {
      only_adds_marks(shape, WrittenMarks {}, glyphs, code)
    }
  } by {
    form_only_adds_marks(shape, form, heard_as.fills_marks, WrittenMarks {}, 0, 0, glyphs, code)
  }
}

proof fn form_only_adds_marks(
  shape: Shape,
  form: Size,
  fills_marks: Bool,
  barred: WrittenMarks,
  index: Int,
  count: Int,
  glyphs: [Glyph],
  code: [u8],
) {
  require form < shape.forms.size, shape.fills_marks or not fills_marks

  spec runs = shape.forms[form]
  spec filling = if fills_marks { some(barred) } else { none }

  require can_hear(runs, filling, index, count, glyphs, code)
  decreases (code.size, runs.size - index)

  claim only_adds_marks(shape, barred, glyphs, code)

  if index < 0 or index >= runs.size { return }
  if count >= runs[index].least and can_hear(runs, filling, index + 1, 0, glyphs, code) {
    form_only_adds_marks(shape, form, fills_marks, barred, index + 1, 0, glyphs, code)
  } else if takes_unsaid(runs, filling, index, count, glyphs, code) {
    form_only_adds_marks(shape, form, fills_marks, barred, index, count + 1, glyphs, code[1..])
  } else {
    form_only_adds_marks(
      shape,
      form,
      fills_marks,
      glyphs[0].barred,
      index,
      count + 1,
      glyphs[1..],
      code[1..],
    )
  }
}
