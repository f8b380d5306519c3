// A correction may take back as many phrases as follow it, up to the next mark, the next correction
// or the end. It doesn't pass a mark to do so. Words such as "twenty three" can be counted in
// several ways, and the way that lets it take back most is used.

import ./corrections { Correction, is_loose_end }
import ./phrases { Phrase, skipping }
import ./terms { Term }

// A way over the terms in from..to, and how many phrases that counts as.
data Hop { from: Size, to: Size, count: Int }

// Returns a phrase for each such amount that isn't among the `known` ones already. `said` has the
// phrases that spell something or skip a filler, and the corrections are in order.
pub fn take_backs(
  terms: [Term],
  keys: [Text],
  said: [Phrase],
  known: [Phrase],
  all_corrections: [Correction],
) -> List<Phrase> {
  strays = stray_hops(terms, keys, said)
  following = phrases_following(terms.size, said, strays)
  var hops_to = List.filled(terms.size + 1, List<Hop>())
  for hop in strays + unmarked_hops(said) + unmarked_hops(known) { hops_to[hop.to].push(hop) }

  var found = List<Phrase>()
  var skipped =
    Set.of(known.filter(phrase => phrase.is_skip()).map(phrase => (phrase.from, phrase.to)))
  for correction in all_corrections {
    if correction.kind == :restart { continue }
    to = correction.resume
    is_unfinished = is_loose_end(terms, correction.stop - 1, keys)
    for from in starts_within(following[to], correction, is_unfinished, hops_to) {
      if skipped.has((from, to)) { continue }
      skipped.add((from, to))
      found.push(skipping(from, to))

      // The next correction doesn't count what this one took back.
      hops_to[to].push(Hop { from, to, count: 0 })
    }
  }

  found
}

// Returns the terms that start one of the last `most` phrases before a correction.
fn starts_within(
  most: Int,
  correction: Correction,
  is_unfinished: Bool,
  hops_to: [List<Hop>],
) -> List<Size> {
  // The fewest phrases from each term up to the correction.
  var fewest = Map.of_pairs([(correction.stop, 0)]), starts = List<Size>()
  if is_unfinished { fewest[correction.stop - 1] = 0 }
  for to in reverse correction.floor..correction.stop + 1 {
    later = fewest.get(to) else continue
    for hop in hops_to[to] {
      // The correction in "S as in, sorry" ends where it resumes, as do its own take-backs.
      if to == correction.resume and hop.count == 0 { continue }
      count = later + hop.count
      if hop.from < correction.floor or count > most { continue }
      fewest[hop.from] = min(count, fewest.get(hop.from) else count)
      if hop.count > 0 { starts.push(hop.from) }
    }
  }

  starts
}

// For each term, the most phrases from there up to the next mark, the next correction or the end.
fn phrases_following(term_count: Size, said: [Phrase], strays: [Hop]) -> List<Int> {
  unbroken = said.filter(phrase => phrase.is_unbroken())
  var most = List.filled(term_count + 1, 0)

  // The "jo" of "jo@example.com" comes before the mark.
  for phrase in unbroken {
    if has_mark(phrase) and not is_mark(phrase.glyphs[0].character) { most[phrase.from] = 1 }
  }

  for hop in (unmarked_hops(unbroken) + strays).sorted_by(hop => -hop.from) {
    most[hop.from] = max(most[hop.from], hop.count + most[hop.to])
  }

  most
}

// For each term, the most characters that are said one at a time from there, up to the next mark,
// the next correction or the end.
pub fn characters_following(terms: [Term], keys: [Text], said: [Phrase]) -> List<Int> {
  var most = List.filled(terms.size + 1, 0), hops = List<Hop>()
  for phrase in said {
    if not phrase.is_unbroken() { continue }
    if has_mark(phrase) {
      // The "n" of "n@example.com" comes before the mark.
      if phrase.glyphs.find_where(glyph => is_mark(glyph.character)) == 1 { most[phrase.from] = 1 }
    } else if phrase.glyphs.size <= 1 or is_spelled_out(phrase, keys[terms[phrase.from].words[0]]) {
      hops.push(Hop { from: phrase.from, to: phrase.to, count: phrase.glyphs.size })
    }
  }

  for hop in hops.sorted_by(hop => -hop.from) {
    // The "two" of "two hundred" or "two sevens" is no character.
    if terms.get(hop.to)?.sense is some(:scale(_) | :plural(_)) { continue }
    most[hop.from] = max(most[hop.from], hop.count + most[hop.to])
  }

  most
}

// A transcriber may write letters that were said one at a time as "E-N" or "E.N.".
fn is_spelled_out(phrase: Phrase, key: Str) -> Bool {
  phrase.manner == :written
    and key.size == 2 * phrase.glyphs.size - 1
    and every at, glyph in phrase.glyphs { glyph.character == key[2 * at] }
}

fn unmarked_hops(phrases: [Phrase]) -> List<Hop> {
  phrases.filter_map(phrase => {
    if has_mark(phrase) { return none }
    Hop { from: phrase.from, to: phrase.to, count: if phrase.is_skip() { 0 } else { 1 } }
  })
}

// A term that's in no phrase counts as one, unless it only carries on the phrase before it.
fn stray_hops(terms: [Term], keys: [Text], said: [Phrase]) -> List<Hop> {
  var is_stray = terms.map(term => not term.is_correction())
  for phrase in said {
    if not phrase.is_unbroken() { continue }
    for at in phrase.from..phrase.to { is_stray[at] = false }
  }

  var hops = List<Hop>()
  for at in 0..terms.size {
    if not is_stray[at] { continue }
    hops.push(Hop {
      from: at,
      to: at + 1,
      count: if is_loose_end(terms, at, keys) { 0 } else { 1 },
    })
  }

  hops
}

// The apostrophe of "o'brien" is just part of the word.
fn has_mark(phrase: Phrase) -> Bool {
  phrase.manner != :whole_word and phrase.glyphs.any(glyph => is_mark(glyph.character))
}

fn is_mark(character: u8) -> Bool { not character.is_letter() and not character.is_digit() }
