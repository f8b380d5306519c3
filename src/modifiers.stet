// Words such as "double", "capital" and "the letter", which change the phrase that follows them.

import ./phrases { Glyph, Phrase }
import ./terms { Term, indexes }
import ./vocabulary { Case, Kind, Sense }

// They can come in any order, but each only once.
data Modifiers { times: Size? = none, case: Case? = none, kind: Kind? = none }

// Returns the phrases that start with a modifier at `from`. `plain` has the unmodified phrases that
// start at each term.
pub fn starting_at(terms: [Term], from: Size, plain: [List<Phrase>]) -> List<Phrase> {
  var found = List<Phrase>(), modifiers = Modifiers {}
  for next in from + 1..terms.size {
    if not modifiers.add(terms[next - 1].sense) { break }
    for operand in plain[next] {
      glyphs = modifiers.apply(operand.glyphs) else continue
      sources = indexes(from, next) + operand.sources
      found.push(Phrase { from, to: operand.to, glyphs, sources })
    }
  }

  found
}

// Returns false if the sense isn't that of a modifier which can be added.
fn Modifiers.add(edit self, sense: Sense) -> Bool {
  match sense {
    :repeat(times) if @times is none => @times = times
    :case(case) if @case is none => @case = case
    :kind(kind) if @kind is none => @kind = kind
    else => return false
  }

  true
}

// Returns none if they make no sense for these glyphs, as in "capital seven".
fn Modifiers.apply(self, operand: [Glyph]) -> List<Glyph>? {
  first = operand[0].character
  if @kind == :digit and not first.is_digit() { return none }
  if (@kind == :letter or @case is not none) and not first.is_letter() { return none }

  once = operand.map(glyph => Glyph { ..glyph, case: @case })
  var glyphs = List<Glyph>()
  for _ in 0..(@times else 1) { glyphs.extend(once) }
  glyphs
}
