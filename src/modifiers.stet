// Words such as "double", "capital" and "the letter", which change the phrase that follows them.

import ./corrections
import ./lists { indexes }
import ./phrases { Glyph, Phrase }
import ./terms { Term }
import ./vocabulary { Case, Kind, Sense }

// They can come in any order, but each only once.
data Modifiers { times: Size? = none, case: Case? = none, kind: Kind? = none }

// Returns the phrases that start with a modifier at `from`. `plain` has the unmodified phrases that
// start at each term, and `keys` the key of each word.
pub fn starting_at(terms: [Term], from: Size, plain: [List<Phrase>], keys: [Text]) -> List<Phrase> {
  var found = List<Phrase>(), modifiers = Modifiers {}
  for next in from + 1..terms.size {
    if not modifiers.add(terms[next - 1].sense) { break }
    for operand in operand_starts(terms, next, plain, keys).flat_map(start => plain[start]) {
      sources = indexes(from, next) + operand.sources
      for glyphs in modifiers.apply(operand) {
        found.push(Phrase { ..operand, from, glyphs, sources })
      }
    }
  }

  found
}

// A modifier can outlast a correction, so "double seven, sorry, eight" may be 88.
fn operand_starts(terms: [Term], first: Size, plain: [List<Phrase>], keys: [Text]) -> List<Size> {
  var starts: List<Size> = [first], done: Size = 0
  while starts.get(done) is some(start) {
    done += 1
    for slip_end in plain[start].map(slip => slip.to) + [start + 1] {
      for resume in corrections.resumes_after(terms, slip_end, keys) { starts.push_unique(resume) }
    }
  }

  starts
}

// Returns false if the sense isn't that of a modifier which can be added.
fn Modifiers.add(edit self, sense: Sense) -> Bool {
  match sense {
    :repeat(times) if @times is none => @times = times
    :case(case) if @case is none => @case = case
    :kind(kind) if @kind is none => @kind = kind
    else => return false
  }

  true
}

// Returns what the modifiers may make of a phrase. That's nothing for the likes of "capital seven".
fn Modifiers.apply(self, operand: Phrase) -> List<List<Glyph>> {
  first = operand.glyphs[0].character
  if @kind is some(kind) and not kind.has(first) { return [] }
  if @case is not none and not first.is_letter() { return [] }

  times = @times else 1
  if operand.manner == :whole_word and (times > 1 or @kind is not none) { return [] }
  if operand.manner == :named {
    return [repeated(operand.glyphs.map(glyph => Glyph { ..glyph, case: @case }), times)]
  }

  // A transcriber writes both "double seven three" and "double seventy three" as "double 73".
  var glyphs = copy operand.glyphs
  glyphs[0].case = @case

  // A mark that was written after the first character doesn't move in among its copies.
  copies = List.filled(times - 1, Glyph { ..glyphs[0], barred: operand.dropped })
  var found: List<List<Glyph>> = [copies + glyphs]
  found.push_unique(repeated(glyphs, times))
  found
}

fn repeated(glyphs: [Glyph], times: Size) -> List<Glyph> {
  List.filled(times, glyphs).flat_map(each => copy each)
}
