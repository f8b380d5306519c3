// A correction, such as "sorry", doesn't say how much it takes back. Each amount that it may take
// back becomes a phrase that skips those terms and the correction.

import ./corrections { Correction, Slip, is_loose_end }
import ./counts
import ./joins
import ./phrase_index { PhraseIndex, longest }
import ./phrases { Phrase, skipping }
import ./retakes { Retakes }
import ./terms { Manner, Term }

// The unlikely phrases are for when no likely one fits. Otherwise "s m i t g, sorry, h at…" would
// offer "smih", "smh", "sh" and "h" beside "smith".
pub data TakeBacks {
  likely: List<Phrase> = [],
  unlikely: List<Phrase> = [],
  // The further amounts that a count of what follows allows, or a retake with other marks, and the
  // numbers that are joined.
  plausible: List<Phrase> = [],
}

// The transcript, indexed for the questions that are asked about each correction.
type Context {
  terms: [Term],
  keys: [Text],
  index: read PhraseIndex,
  // How many characters are said one at a time from each term on.
  singles_from: List<Int>,
  retakes: Retakes,
}

// `spellings` has the phrases that spell something, `skips` those that skip a filler, and `keys`
// the key of each word.
pub fn read(
  terms: [Term],
  spellings: [Phrase],
  skips: [Phrase],
  keys: [Text],
  fixed_marks: [u8],
) -> TakeBacks {
  var found = TakeBacks {}
  all = corrections.find(terms, keys)
  if all.is_empty() { return found }

  index = PhraseIndex.new(spellings, terms.size)
  context = Context {
    terms,
    keys,
    index,
    singles_from: counts.characters_following(terms, keys, spellings + skips),
    retakes: Retakes.new(terms, index, fixed_marks),
  }

  for correction in all {
    match correction.kind {
      :plain => found.add(context, correction)
      :in_clue => found.add_whole_terms(context, correction)
      :restart => found.likely.push(skipping(0, correction.resume))
    }
  }

  known = found.likely + found.plausible
  skipped = counts.take_backs(terms, keys, spellings + skips, known, all)
  found.plausible = skipped + found.plausible

  // A joined number is unlikely if the amount is, or if the slip was no part of the number.
  usual = found.likely + found.plausible
  found.unlikely.extend(joins.across(:any_kind, usual + found.unlikely, terms, keys))
  found.plausible.extend(joins.across(:in_number, usual, terms, keys))
  found
}

fn TakeBacks.add(edit self, context: Context, correction: Correction) {
  surplus = context.retakes.near_copy(correction)
  earlier = @unlikely.size
  @add_whole_terms(context, correction)
  @add_last_characters(context, correction, max(surplus else 0, 0))

  // A likely amount may fit only because a mark was said once, and mustn't hide those that would be
  // tried if it were said both times.
  if surplus is not none { @plausible.append(@unlikely.split_off(earlier)) }
}

// Beyond the last thing said, a correction takes back no more than follows it. Otherwise any code
// that was too long could be cut down to fit.
fn TakeBacks.add_whole_terms(edit self, context: Context, correction: Correction) {
  var taken = 0
  for from in reverse correction.floor..correction.stop {
    term = context.terms[from]
    if term.is_correction() {
      taken -= 1
      if term.readings.is_empty() { continue }
    } else if term.readings.any(reading => is_usual(reading.manner, term)) {
      taken += 1
    }

    // A fixed mark that isn't said again is filled in, so it needs nothing to replace it.
    slip = Slip { correction, from, size: taken }
    following = context.index.characters_from[correction.resume]
    phrase = skipping(from, correction.resume)
    if context.is_last_thing(from, correction) {
      @likely.push(phrase)
    } else if taken - context.retakes.unsaid_marks(slip) <= following {
      match context.retakes.of(slip) {
        some(:as_said) => @likely.push(phrase)
        some(:marks_aside) => @plausible.push(phrase)
        none => @unlikely.push(phrase)
      }
    }
  }
}

// As in "AB123, sorry, four". It's likely when the next phrase is shorter than the one before.
// Characters that are said one at a time may each replace one, as in "AB123, sorry, four five".
// `unsaid` counts the fixed marks that aren't said again.
fn TakeBacks.add_last_characters(edit self, context: Context, correction: Correction, unsaid: Int) {
  next_size = longest(
    context.index.starting_at[correction.resume].filter(
      next => is_usual(next.manner, context.terms[next.to - 1])
    )
  )

  for phrase in context.index.ending_at[correction.stop] {
    size = phrase.glyphs.size
    usual = if next_size < size and phrase.manner != :whole_word { next_size } else { 0 }
    if usual > 0 { @likely.push(shortened(phrase, usual, correction.resume)) }

    counted = min(size - 1, context.singles_from[correction.resume])
    if counted > usual {
      @plausible.push(shortened(phrase, counted, correction.resume))
    }

    if size == 1 or next_size == 0 { continue }
    most = min(size - 1, context.index.characters_from[correction.resume] + unsaid)
    @unlikely.push(shortened(phrase, most, correction.resume))
  }
}

fn is_usual(manner: Manner, term: Term) -> Bool { manner != :whole_word or not term.is_seldom_word }

// Whether the terms from here to the correction are one term or phrase, which may be unfinished.
fn Context.is_last_thing(self, from: Size, correction: Correction) -> Bool {
  last = correction.stop - 1
  @is_one_thing(from, correction.stop)
    or (is_loose_end(@terms, last, @keys) and @is_one_thing(from, last))
}

fn Context.is_one_thing(self, from: Size, to: Size) -> Bool {
  from + 1 == to or @index.ending_at[to].any(phrase => phrase.from == from)
}

// The phrase without its last glyph, or without as many as `most` of them.
fn shortened(phrase: Phrase, most: Int, to: Size) -> Phrase {
  Phrase { ..phrase, to, glyphs: phrase.glyphs[..phrase.glyphs.size - 1], spare: most - 1 }
}
