// A correction, such as "sorry", doesn't say how much it takes back. Each amount that it may take
// back becomes a phrase that leaves that much out, along with the correction.

import ./corrections { Correction, Slip, is_loose_end }
import ./counts
import ./joins
import ./phrase_index { PhraseIndex, longest }
import ./phrases { Phrase, skipping }
import ./retakes { Retakes }
import ./terms { Manner, Term }

// Likely and plausible amounts are offered whenever they fit. Unlikely ones are only tried if no
// likely one fits. Otherwise "s m i t g, sorry, h at…" would offer "smih", "smh", "sh" and "h"
// beside "smith".
type Tier = likely | plausible | unlikely

// The numbers are those of "How far a correction reaches" in README.md. One that fits only because
// a mark was said once is never likely, since it mustn't hide those that would be tried if the mark
// were said both times.
table Amount         | tier: Tier {
  last_thing         | :likely     // 1
  retake             | :likely     // 2
  retake_marks_aside | :plausible  // 2
  counted_phrases    | :plausible  // 3
  single_characters  | :plausible  // 4
  other              | :unlikely
  other_by_near_copy | :plausible
}

pub data TakeBacks {
  likely: List<Phrase> = [],
  plausible: List<Phrase> = [],
  unlikely: List<Phrase> = [],
}

// The list that an amount's phrases go in. Its order matters, since a code that several phrases
// spell has the words of the first.
fn TakeBacks.list_for(self, amount: Amount) -> edit List<Phrase> {
  match amount.tier {
    :likely => @likely
    :plausible => @plausible
    :unlikely => @unlikely
  }
}

fn TakeBacks.add(edit self, amount: Amount, take phrase: Phrase) { @list_for(amount).push(phrase) }

// The transcript, indexed for the questions that are asked about each correction.
type Context {
  terms: [Term],
  keys: [Text],
  index: read PhraseIndex,
  // How many characters are said one at a time from each term on.
  singles_from: List<Int>,
  retakes: Retakes,
}

// `spellings` has the phrases that spell something, `skips` those that skip a filler, and `keys`
// the key of each word.
pub fn read(
  terms: [Term],
  spellings: [Phrase],
  skips: [Phrase],
  keys: [Text],
  fixed_marks: [u8],
) -> TakeBacks {
  var found = TakeBacks {}
  all = corrections.find(terms, keys)
  if all.is_empty() { return found }

  said = spellings + skips
  index = PhraseIndex.new(spellings, terms.size)
  context = Context {
    terms,
    keys,
    index,
    singles_from: counts.characters_following(terms, keys, said),
    retakes: Retakes.new(terms, index, fixed_marks),
  }

  for correction in all { found.add_correction(context, correction) }

  // These are found after the rest, since what an earlier correction may take back isn't counted.
  // They go at the front of their list.
  counted = counts.take_backs(terms, keys, said, found.likely + found.plausible, all)
  found.list_for(:counted_phrases).replace_range(0, 0, counted)

  // A joined number is unlikely if the amount is, or if the slip was no part of the number.
  usual = found.likely + found.plausible
  found.unlikely.extend(joins.across(:any_kind, usual + found.unlikely, terms, keys))
  found.plausible.extend(joins.across(:in_number, usual, terms, keys))
  found
}

fn TakeBacks.add_correction(edit self, context: Context, correction: Correction) {
  match correction.kind {
    :restart => @likely.push(skipping(0, correction.resume))
    :in_clue => @add_whole_terms(context, correction, :other)
    :plain => {
      surplus = context.retakes.near_copy(correction)
      other: Amount = if surplus is none { :other } else { :other_by_near_copy }
      @add_whole_terms(context, correction, other)
      @add_last_characters(context, correction, other, max(surplus else 0, 0))
    }
  }
}

// `other` is for a slip that's none of README.md's four amounts.
fn TakeBacks.add_whole_terms(edit self, context: Context, correction: Correction, other: Amount) {
  for slip in context.slips(correction) {
    amount = context.amount_of(slip, other) else continue
    @add(amount, skipping(slip.from, correction.resume))
  }
}

// Each run of terms that a correction can reach, from the shortest up.
fn Context.slips(self, correction: Correction) -> List<Slip> {
  var found = List<Slip>(), size = 0
  for from in reverse correction.floor..correction.stop {
    term = @terms[from]
    if term.is_correction() {
      size -= 1
      if term.readings.is_empty() { continue }
    } else if term.readings.any(reading => is_usual(reading.manner, term)) {
      size += 1
    }

    found.push(Slip { correction, from, size })
  }

  found
}

// Returns none if the slip can't be what's taken back.
fn Context.amount_of(self, slip: Slip, other: Amount) -> Amount? {
  if @is_last_thing(slip) { return :last_thing }
  if not @is_replaced(slip) { return none }
  match @retakes.of(slip) {
    some(:as_said) => :retake
    some(:marks_aside) => :retake_marks_aside
    none => other
  }
}

// Whether the slip is one term or phrase, which may be unfinished.
fn Context.is_last_thing(self, slip: Slip) -> Bool {
  stop = slip.correction.stop
  @is_one_thing(slip.from, stop)
    or (is_loose_end(@terms, stop - 1, @keys) and @is_one_thing(slip.from, stop - 1))
}

fn Context.is_one_thing(self, from: Size, to: Size) -> Bool {
  from + 1 == to or @index.ending_at[to].any(phrase => phrase.from == from)
}

// Beyond the last thing said, a correction takes back no more than follows it. Otherwise any code
// that was too long could be cut down to fit. A fixed mark that isn't said again is filled in, so
// it needs nothing to replace it.
fn Context.is_replaced(self, slip: Slip) -> Bool {
  slip.size - @retakes.unsaid_marks(slip) <= @index.characters_from[slip.correction.resume]
}

// Adds the amounts that cut into the last phrase. `unsaid` counts the fixed marks that aren't said
// again.
fn TakeBacks.add_last_characters(
  edit self,
  context: Context,
  correction: Correction,
  other: Amount,
  unsaid: Int,
) {
  Correction { stop, resume, .. } = correction
  next_size = context.size_of_phrase_at(resume)
  for phrase in context.index.ending_at[stop] {
    // As in "12345, sorry, 46".
    size = phrase.glyphs.size
    replaced = if next_size < size and phrase.manner != :whole_word { next_size } else { 0 }
    if replaced > 0 { @add(:last_thing, shortened(phrase, replaced, resume)) }

    // As in "12345, sorry, four six".
    singles = min(size - 1, context.singles_from[resume])
    if singles > replaced { @add(:single_characters, shortened(phrase, singles, resume)) }
  }

  // The other amounts come after those of every phrase.
  if next_size == 0 { return }
  for phrase in context.index.ending_at[stop] {
    most = min(phrase.glyphs.size - 1, context.index.characters_from[resume] + unsaid)
    if most > 0 { @add(other, shortened(phrase, most, resume)) }
  }
}

// The most characters that a phrase which starts at a term usually has.
fn Context.size_of_phrase_at(self, at: Size) -> Int {
  longest(@index.starting_at[at].filter(phrase => is_usual(phrase.manner, @terms[phrase.to - 1])))
}

fn is_usual(manner: Manner, term: Term) -> Bool { manner != :whole_word or not term.is_seldom_word }

// The phrase without its last glyph, or without as many as `most` of them.
fn shortened(phrase: Phrase, most: Int, to: Size) -> Phrase {
  Phrase { ..phrase, to, glyphs: phrase.glyphs[..phrase.glyphs.size - 1], spare: most - 1 }
}
