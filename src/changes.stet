// Applies a correction by place to the open codes. The changed codes are written as phrases, so
// that the shape hears a new letter's case just as it does in a transcript. They have all their
// marks already, so none is filled in.

import ./candidates { Role }
import ./graph { Graph, is_trim, root, spells }
import ./meaning { Code, Puzzle }
import ./phrases { Glyph, Phrase, skipping }
import ./picks { Pick }
import ./places { Place }
import ./search
import ./shape { Shape }

// Which character to change: the one at a place, or any one that's what was said after "not".
pub type Target = at(Place) | instead_of(Glyph)

// One reading of a reply. The words that say the new character are `:spelling`.
pub data CorrectionByPlace { target: Target, glyph: Glyph, roles: List<Role> }

// `correction` is an index into the reply's corrections.
pub data Change { position: Size, glyph: Glyph, correction: Size }

// An open code, each change that a reply may make to it, and whether the reply repeats it as well.
pub data Revision { code: Text, changes: List<Change>, is_repeated: Bool }

pub fn to_code(code: Str, readings: [CorrectionByPlace]) -> List<Change> {
  var found = List<Change>()
  for correction, reading in readings {
    match reading.target {
      :at(place) => if place.position_in(code) is some(position) {
        found.push(Change { position, glyph: reading.glyph, correction })
      }
      :instead_of(unwanted) => for position, character in code.bytes {
        if not Pick.character(unwanted).matches(Char(character)) { continue }
        glyph = other_than(character, reading.glyph) else continue
        found.push(Change { position, glyph, correction })
      }
    }
  }

  found
}

// "oh, not zero" doesn't leave a 0 as it is. With no case said, the same letter is another
// character only if it's a capital that becomes lower case.
fn other_than(character: u8, glyph: Glyph) -> Glyph? {
  if glyph.character != character.lower_ascii() { return glyph }
  cased = Glyph { ..glyph, case: glyph.case else :lower }
  if character.is_letter() and cased != exactly(character) { cased } else { none }
}

// Returns the graph of all the results that fit the shape.
pub fn apply(revisions: [Revision], shape: Shape) -> Graph {
  claim is_trim(result.nodes)
  claim every code: Code {
    if spells(result.nodes, root, code.bytes) { shape.describes(code.bytes) }
  }

  script = Script.new(revisions)
  spec puzzle = Puzzle {
    phrases: script.phrases,
    term_count: script.end,
    shape: shape.without_filling(),
  }

  prove every code: Code {
    if puzzle.can_mean(code.bytes) { shape.describes(code.bytes) }
  } by {
    meaning.meant_code_fits(puzzle, code.bytes)
  }

  graph.build(script.phrases, script.end, shape.without_filling())
}

// The code that a result was made from, and how.
pub data Origin { code: Text, change: Change }

// Returns none if the result is a code that was repeated.
pub fn origin(result: Str, revisions: [Revision], shape: Shape) -> Origin? {
  near = revisions.filter(revision => are_near(revision.code, result))
  script = Script.new(near)
  path = search.path(graph.build(script.phrases, script.end, shape.without_filling()), result)
  (index, change) = try path.filter_map(edge => script.changes.get(try edge.phrase)).first()
  Origin { code: near[index].code, change }
}

fn are_near(a: Str, b: Str) -> Bool {
  if a.size != b.size { return false }
  var at: Size = 0
  while at < a.size and a[at] == b[at] { at += 1 }
  at == a.size or a[at + 1..] == b[at + 1..]
}

// Phrases that lead from term 0 to `end`. For each phrase that's a change, `changes` has that and
// the index of its revision.
data Script { phrases: List<Phrase> = [], end: Size, changes: Map<Size, (Size, Change)> = Map() }

// Each code is spelled twice, on alternate terms, and a change crosses from the first spelling to
// the second. So a code with many 8s isn't written out again for each of them.
fn Script.new(revisions: [Revision]) -> Script {
  var script = Script { end: 1 + revisions.sum(revision => 2 * revision.code.size + 2) }
  var start: Size = 1
  for index, revision in revisions {
    script.phrases.push(skipping(0, start))
    for position, character in revision.code.bytes {
      from = start + 2 * position
      script.spell(from, from + 2, exactly(character))
      script.spell(from + 1, from + 3, exactly(character))
    }

    for change in revision.changes {
      from = start + 2 * change.position
      script.changes[script.phrases.size] = (index, change)
      script.spell(from, from + 3, change.glyph)
    }

    unchanged_end = start + 2 * revision.code.size
    if revision.is_repeated { script.phrases.push(skipping(unchanged_end, script.end)) }
    script.phrases.push(skipping(unchanged_end + 1, script.end))
    start = unchanged_end + 2
  }

  script
}

fn Script.spell(edit self, from: Size, to: Size, glyph: Glyph) {
  @phrases.push(Phrase { from, to, glyphs: [glyph], sources: [] })
}

fn exactly(character: u8) -> Glyph {
  Glyph {
    character: character.lower_ascii(),
    case: if character is 'A'..='Z' { :upper } else { :lower },
  }
}
