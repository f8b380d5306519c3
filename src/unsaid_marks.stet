// When a mark that wasn't said may be filled in. Three things have to allow it:
//
// 1. The pattern. The mark has to be the `fixed_mark` of a run that isn't full yet (shape.stet).
// 2. The whole saying. A shape's `fills_marks` says whether it fills in anything at all. It's false
//    for the email shape, and for a pattern that has no fixed mark. `without_filling` turns it off
//    for words that are just what `speak` says (read_back.stet), and for a corrected code
//    (changes.stet).
// 3. The gap. A written word may be read without its hyphens and colons, which are then its
//    phrase's `dropped`. They mustn't come back elsewhere in that word, so each of its glyphs says
//    which are `barred` between it and the next. A `Point` in a shape keeps those of the last
//    glyph.
//
// `Shape.mark_to_fill` asks all three. The claims define the same rule by themselves, and carry the
// last two along as one `Filling`.

import ./lists { indexes }

// A set of the marks that a transcriber may have added to a written word.
pub data WrittenMarks { hyphen: Bool = false, colon: Bool = false }

pub fn WrittenMarks.of(text: Str) -> WrittenMarks {
  WrittenMarks { hyphen: text.has('-'), colon: text.has(':') }
}

pub fn WrittenMarks.has(self, mark: u8) -> Bool {
  (@hyphen and mark == '-') or (@colon and mark == ':')
}

// For a word without its hyphens and colons, what's barred between each character and the next.
// It's empty if there are none to drop.
pub fn barred_between(key: Str) -> List<WrittenMarks> {
  anywhere = WrittenMarks.of(key)
  if anywhere == WrittenMarks {} { return [] }
  kept = indexes(0, key.size).filter(at => not anywhere.has(key[at]))
  List.filled_by(kept.size - 1, at => {
    here = WrittenMarks.of(key[kept[at]..kept[at + 1]])
    WrittenMarks {
      hyphen: anywhere.hyphen and not here.hyphen,
      colon: anywhere.colon and not here.colon,
    }
  })
}

// What's barred at some gap of a code. It's none if nothing is filled in anywhere.
pub type Filling = WrittenMarks?

// The filling after a glyph that bars these marks.
pub spec fn filling_after(filling: Filling, barred: WrittenMarks) -> Filling {
  if filling is none { none } else { barred }
}

pub spec fn may_fill(filling: Filling, mark: u8) -> Bool {
  filling is some(barred) and not barred.has(mark)
}
