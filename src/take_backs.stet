// A correction, such as "sorry", doesn't say how much it takes back. Each amount that it may take
// back becomes a phrase that skips those terms and the correction.

import ./corrections { Correction, is_loose_end }
import ./counts
import ./joins
import ./phrases { Phrase, skipping }
import ./retakes { Marks, are_alike }
import ./terms { Manner, Term }

// The unlikely phrases are for when no likely one fits. Otherwise "s m i t g, sorry, h at…" would
// offer "smih", "smh", "sh" and "h" beside "smith".
pub data TakeBacks {
  likely: List<Phrase> = [],
  unlikely: List<Phrase> = [],
  // The further amounts that a count of what follows allows, or a retake with other marks, and the
  // numbers that are joined.
  plausible: List<Phrase> = [],
}

// The transcript, indexed for the questions that are asked about each correction.
type Context {
  terms: [Term],
  keys: [Text],
  starting_at: List<List<Phrase>>,
  ending_at: List<List<Phrase>>,
  // A generous count of the characters that are spelled from each term on.
  characters_from: List<Int>,
  // How many characters are said one at a time from each term on.
  singles_from: List<Int>,
  marks: Marks,
}

// `spellings` has the phrases that spell something, `skips` those that skip a filler, and `keys`
// the key of each word.
pub fn read(
  terms: [Term],
  spellings: [Phrase],
  skips: [Phrase],
  keys: [Text],
  fixed_marks: [u8],
) -> TakeBacks {
  var found = TakeBacks {}
  all = corrections.find(terms, keys)
  if all.is_empty() { return found }

  context = Context.new(terms, spellings, skips, keys, fixed_marks)
  for correction in all {
    match correction.kind {
      :plain => found.add(context, correction)
      :in_clue => found.add_whole_terms(context, correction)
      :restart => found.likely.push(skipping(0, correction.resume))
    }
  }

  known = found.likely + found.plausible
  skipped = counts.take_backs(terms, keys, spellings + skips, known, all)
  found.plausible = skipped + found.plausible

  // A joined number is unlikely if the amount is, or if the slip was no part of the number.
  usual = found.likely + found.plausible
  found.unlikely.extend(joins.across(:any_kind, usual + found.unlikely, terms, keys))
  found.plausible.extend(joins.across(:in_number, usual, terms, keys))
  found
}

fn Context.new(
  terms: [Term],
  spellings: [Phrase],
  skips: [Phrase],
  keys: [Text],
  fixed_marks: [u8],
) -> Context {
  var starting_at = List.filled(terms.size + 1, List<Phrase>()), ending_at = copy starting_at
  for phrase in spellings {
    starting_at[phrase.from].push(phrase)
    ending_at[phrase.to].push(phrase)
  }

  var characters_from = List.filled(terms.size + 1, 0)
  for at in reverse 0..terms.size {
    characters_from[at] = characters_from[at + 1] + longest(starting_at[at])
  }

  singles_from = counts.characters_following(terms, keys, spellings + skips)
  marks = Marks.new(terms, fixed_marks)
  Context { terms, keys, starting_at, ending_at, characters_from, singles_from, marks }
}

fn longest(phrases: [Phrase]) -> Int { phrases.map(phrase => phrase.glyphs.size).max() else 0 }

fn TakeBacks.add(edit self, context: Context, correction: Correction) {
  surplus = context.marks.surplus_in_copy(correction, context.starting_at)
  earlier = @unlikely.size
  @add_whole_terms(context, correction)
  @add_last_characters(context, correction, max(surplus, 0))

  // A likely amount may fit only because a mark was said once, and mustn't hide those that would be
  // tried if it were said both times.
  if surplus != 0 { @plausible.append(@unlikely.split_off(earlier)) }
}

// Beyond the last thing said, a correction takes back no more than follows it. Otherwise any code
// that was too long could be cut down to fit.
fn TakeBacks.add_whole_terms(edit self, context: Context, correction: Correction) {
  var taken = 0
  for from in reverse correction.floor..correction.stop {
    term = context.terms[from]
    if term.is_correction() {
      taken -= 1
      if term.readings.is_empty() { continue }
    } else if term.readings.any(reading => is_usual(reading.manner, term)) {
      taken += 1
    }

    // A fixed mark that isn't said again is filled in, so it needs nothing to replace it.
    following = context.characters_from[correction.resume]
    is_replaced = taken - max(context.marks.surplus(from, correction), 0) <= following
    is_said_again = is_replaced and context.is_said_again(from, correction)
    phrase = skipping(from, correction.resume)
    if context.is_last_thing(from, correction) or (is_said_again and taken <= following) {
      @likely.push(phrase)
    } else if is_said_again
        or (is_replaced and context.is_said_again_unmarked(from, correction, taken)) {
      @plausible.push(phrase)
    } else if is_replaced {
      @unlikely.push(phrase)
    }
  }
}

// As in "AB123, sorry, four". It's likely when the next phrase is shorter than the one before.
// Characters that are said one at a time may each replace one, as in "AB123, sorry, four five".
// `unsaid` counts the fixed marks that aren't said again.
fn TakeBacks.add_last_characters(edit self, context: Context, correction: Correction, unsaid: Int) {
  next_size = longest(
    context.starting_at[correction.resume].filter(
      next => is_usual(next.manner, context.terms[next.to - 1])
    )
  )

  for phrase in context.ending_at[correction.stop] {
    size = phrase.glyphs.size
    usual = if next_size < size and phrase.manner != :whole_word { next_size } else { 0 }
    if usual > 0 { @likely.push(shortened(phrase, usual, correction.resume)) }

    counted = min(size - 1, context.singles_from[correction.resume])
    if counted > usual {
      @plausible.push(shortened(phrase, counted, correction.resume))
    }

    if size == 1 or next_size == 0 { continue }
    most = min(size - 1, context.characters_from[correction.resume] + unsaid)
    @unlikely.push(shortened(phrase, most, correction.resume))
  }
}

fn is_usual(manner: Manner, term: Term) -> Bool { manner != :whole_word or not term.is_seldom_word }

// Whether the terms from here to the correction are one term or phrase, which may be unfinished.
fn Context.is_last_thing(self, from: Size, correction: Correction) -> Bool {
  last = correction.stop - 1
  @is_one_thing(from, correction.stop)
    or (is_loose_end(@terms, last, @keys) and @is_one_thing(from, last))
}

fn Context.is_one_thing(self, from: Size, to: Size) -> Bool {
  from + 1 == to or @ending_at[to].any(phrase => phrase.from == from)
}

// Whether the replacement starts with the same character as these terms, or ends with the same
// term.
fn Context.is_said_again(self, from: Size, correction: Correction) -> Bool {
  starts_alike = @starting_at[from].any(before => {
    @starting_at[correction.resume].any(
      after => after.glyphs[0].character == before.glyphs[0].character
    )
  })

  last = correction.stop - 1
  counterpart = @terms.get(correction.resume + last - from) else return starts_alike
  starts_alike or are_alike(@terms[last], counterpart)
}

// Whether the replacement would start or end as these terms do, if it had the same fixed marks. One
// that leaves out the mark before them has to have as many characters before its own next mark.
fn Context.is_said_again_unmarked(self, from: Size, correction: Correction, taken: Int) -> Bool {
  resume = correction.resume
  @marks.are_alike_without(from, correction)
    or (@marks.skips_first(from, correction)
      and taken <= @characters_from[resume] - @characters_from[@marks.next(resume)])
}

// The phrase without its last glyph, or without as many as `most` of them.
fn shortened(phrase: Phrase, most: Int, to: Size) -> Phrase {
  Phrase { ..phrase, to, glyphs: phrase.glyphs[..phrase.glyphs.size - 1], spare: most - 1 }
}
