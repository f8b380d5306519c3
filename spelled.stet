// Turns a code that was spelled out aloud, such as "B as in boy, double seven, oh", into its
// characters. The shape that the code is expected to have settles what was meant.

pub module

import ./src/accounts
import ./src/candidates
import ./src/conversation
import ./src/differences
import ./src/fillers
import ./src/meaning { Code }
import ./src/pattern
import ./src/questions
import ./src/search
import ./src/shape { marks_to_fill }
import ./src/speech
import ./src/tellings { Telling }
import ./src/words

pub type Shape = shape.Shape
pub type PatternError = pattern.PatternError
pub type PatternMistake = pattern.Mistake
pub type Candidate = candidates.Candidate
pub type Character = candidates.Character
pub type Role = candidates.Role
pub type Word = words.Word
pub type Difference = differences.Difference
pub type Fillers = fillers.Fillers
pub type BadFiller = fillers.BadFiller
pub type Conversation = conversation.Conversation
pub type BadReply = conversation.BadReply
pub type Question = questions.Question
pub type Choice = questions.Choice

// Fillers that most callers will want to declare.
pub const hesitations: List<Text> = ["ah", "er", "erm", "hm", "hmm", "mm", "uh", "uhm", "um", "umm"]

pub type CandidateLimit = Int where it >= 1

pub data Options {
  fillers: Fillers = Fillers.empty(),
  // Each ambiguous word can double the candidates, so only this many are listed.
  max_candidates: CandidateLimit = 1000,
}

// What a transcript may mean. Several candidates are in ASCII order, which says nothing about how
// likely they are. If more fit than `max_candidates`, none is listed, and the differences are still
// those of them all.
pub type Parsed =
  | one(Candidate)
  | several(List<Candidate>, List<Difference>)
  | too_many(List<Difference>)

// Why nothing fits. A word that's named is the first that no reading gets past.
pub type NoFit = not_understood(Word) | does_not_fit(Word) | too_short

// This leaves the word out, since it may be part of a private code and messages get logged.
NoFit is Shown {
  fn text(self) -> Text {
    match self {
      :not_understood(word) => "the word at byte {word.start} wasn't understood"
      :does_not_fit(word) => "the word at byte {word.start} doesn't fit the expected shape"
      :too_short => "the words ended before the code did"
    }
  }
}

// Returns every code of the expected shape that the transcript could mean. The shape's fixed marks,
// such as the dash of `\d{2}-\d{2}`, are filled in where they weren't said.
pub fn parse(transcript: Str, expected: Shape, options: Options = Options {}) -> Parsed
    fails NoFit {
  // What the words "can mean" is defined in src/meaning.stet, from the phrases that they're read
  // as.
  spec puzzle = tellings.puzzle_for(words.split(transcript), expected, options.fillers)

  // It fails only if the words can mean no code of this shape.
  claim succeeds == puzzle.has_answer()

  // The candidates are all the codes that the words can mean, and no others.
  claim if succeeds and result is not :too_many(_) {
    every code: Code {
      puzzle.can_mean(code.bytes)
        == any candidate in listed(result) { candidate.text.bytes == code.bytes }
    }
  }

  // Several means at least two, and none is given twice.
  claim if succeeds and result is :several(all, _) {
    2 <= all.size <= options.max_candidates
      and every i in 1..all.size { all[i - 1].text < all[i].text }
  }

  // Too many means more different codes than the limit.
  claim if succeeds and result is :too_many(_) {
    any codes: List<Text> {
      codes.size > options.max_candidates and every i, code in codes {
        puzzle.can_mean(code.bytes) and every j in 0..i { codes[j] != code }
      }
    }
  }

  // Each candidate has the shape, has every word of the transcript, and accounts for them.
  claim if succeeds {
    every candidate in listed(result) {
      expected.describes(candidate.text.bytes)
        and words.are_words_of(candidate.words, transcript.bytes, transcript.size)
        and accounts.accounts_for(
          candidate,
          words.split(transcript),
          options.fillers,
          marks_to_fill(expected),
        )
    }
  }

  // No code drops or swaps a character that was said, or adds one that isn't a fixed mark, or
  // one that a written word bars there.
  claim every code: Code {
    if puzzle.can_mean(code.bytes) { puzzle.is_true_to_words(code.bytes, expected) }
  } by {
    meaning.meant_code_is_true_to_words(puzzle, code.bytes, expected)
  }

  // The differences are exact, whether or not the codes are listed.
  claim if succeeds and result is :several(all, reported) {
    differences.are_exact(reported, all.map(candidate => candidate.text))
  }

  claim if succeeds and result is :too_many(reported) {
    differences.are_exact_for(reported, code => puzzle.can_mean(code))
  }

  telling = Telling.new(words.split(transcript), expected, options.fillers)
  if not telling.readings.has_path() { fail why_stuck(telling) }
  codes = search.codes(telling.readings, options.max_candidates)
    else return :too_many(search.differences(telling.readings))

  found = codes.map(code => telling.candidate(code))
  prove every code in codes { expected.describes(code.bytes) } by {
    meaning.meant_code_fits(puzzle, code.bytes)
  }

  fixed_marks = marks_to_fill(expected)
  for candidate in found {
    if not accounts.accounts_for(candidate, telling.said.words, options.fillers, fixed_marks) {
      panic("a path through the graph covers every word")
    }
  }

  report(found)
}

// Reports some candidates, of which there's at least one, with the positions where they differ.
internal fn report(take found: List<Candidate>) -> Parsed {
  if found.size == 1 { return :one(found[0]) }
  reported = differences.between(found.map(candidate => candidate.text))
  :several(found, reported)
}

internal spec fn listed(parsed: Parsed) -> [Candidate] {
  match parsed {
    :one(only) => [only]
    :several(all, _) => all
    :too_many(_) => []
  }
}

internal fn why_stuck(telling: Telling) -> NoFit {
  said = telling.said
  terms_reached = telling.readings.terms_reached
  term = said.terms.get(terms_reached) else return :too_short
  word = said.words[term.words[0]]
  has_reading =
    said.phrases.any(phrase => phrase.from == terms_reached and not phrase.glyphs.is_empty())
  if has_reading { :does_not_fit(word) } else { :not_understood(word) }
}

pub data WrongShape {}

WrongShape is Shown {
  fn text(self) -> Text { "the code doesn't fit the expected shape" }
}

// Returns words for reading a code aloud, such as "B as in bravo, seven, dash". With the same
// shape, `parse` reads them as this code and no other (see proved.stet).
pub fn speak(code: Str, expected: Shape) -> Text fails WrongShape {
  claim succeeds == expected.describes(code.bytes)
  claim if succeeds { result == speech.say(speech.glyphs_of(code, expected)) }

  if not expected.fits(code) { fail WrongShape {} }
  speech.say(speech.glyphs_of(code, expected))
}
