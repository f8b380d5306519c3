// What a correction leaves of a number may join what follows, as if the slip had never been said.
// So "one hundred and fifteen, sorry, five" may be 105.

import ./lists { indexes }
import ./modifiers
import ./numbers
import ./phrases { Glyph, Phrase }
import ./terms { Term }
import ./vocabulary { Sense }

// One slip is all that one correction takes back. That may have an earlier correction inside it, so
// "forty two, sorry, fifty three, sorry" can be one slip as well as two.
//
// A number is joined across this many long slips at most. Otherwise each of a thousand false starts
// could join every later one.
const most_long_slips = 2

// A slip of one term can start no such number, so there may be any number of those. With its
// correction, it covers this many terms.
const short_slip_terms = 2

// The start of a number. `kept` has its terms, and `at` is the next term to keep or take back.
data Way { kept: List<Size>, at: Size, long_slips: Int = 0 }

// Which slips a number is joined across: those that carried it on, or any, as in "twenty B, sorry,
// three".
pub type Slips = in_number | any_kind

// Returns a phrase for each number that has some of the take-backs inside it.
pub fn across(slips: Slips, take_backs: [Phrase], terms: [Term], keys: [Text]) -> List<Phrase> {
  var resumes_from = List.filled(terms.size + 1, List<Size>())
  for phrase in take_backs {
    if phrase.is_skip() { resumes_from[phrase.from].push(phrase.to) }
  }

  joined = List.filled_by(terms.size, from => starting_at(terms, from, slips, resumes_from))
  indexes(0, terms.size)
    .flat_map(from => joined[from] + modifiers.starting_at(terms, from, joined, keys))
}

fn starting_at(
  terms: [Term],
  from: Size,
  slips: Slips,
  resumes_from: [List<Size>],
) -> List<Phrase> {
  if terms[from].sense is not :number(_) | :article { return [] }
  var found = List<Phrase>(), seen = Set<Way>()
  var waiting: List<Way> = [Way { kept: [from], at: from + 1 }]
  while waiting.pop() is some(way) {
    term = terms.get(way.at) else continue
    last = way.kept[way.kept.size - 1]
    carries_on = may_follow(terms[last].sense, term.sense)
    if slips == :in_number and way.at == last + 1 and not carries_on { continue }

    for at in resumes_from[way.at] {
      is_long = at - way.at > short_slip_terms
      long_slips = if is_long { way.long_slips + 1 } else { way.long_slips }
      next = Way { ..way, at, long_slips }
      if long_slips > most_long_slips or seen.has(next) { continue }
      seen.add(next)
      waiting.push(next)
    }

    if not carries_on { continue }
    longer = Way { ..way, kept: way.kept + [way.at], at: way.at + 1 }
    if term.sense is not :joiner | :article {
      value = value_of(longer.kept.map(at => terms[at])) else continue
      if longer.kept.size < longer.at - from {
        glyphs = "{value}".bytes.map(character => Glyph { character })
        found.push(Phrase { from, to: longer.at, glyphs, sources: longer.kept })
      }
    }

    waiting.push(longer)
  }

  found
}

// Whether some number has such terms side by side.
table may_follow(first: Sense, second: Sense) -> Bool {
  :number(20..=90)                    | :number(1..=9)         => true
  :number(_) or :article or :scale(_) | :scale(_)              => true
  :scale(_) or :joiner                | :number(_) or :article => true
  :scale(_)                           | :joiner                => true
  _                                   | _                      => false
}

// Returns none unless all the terms are one number.
fn value_of(terms: [Term]) -> Int? {
  numbers.starting_at(terms, 0).first_where(number => number.end == terms.size)?.value
}
