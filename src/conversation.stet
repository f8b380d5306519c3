// Settles a code over several turns of talk.

import ../spelled { NoFit, Options, Parsed, listed }
import ./accounts
import ./changes { CorrectionByPlace, Revision }
import ./differences
import ./graph { Graph, is_trim, leads_to_end, root, spells }
import ./meaning { Code }
import ./narrowing { has_choice }
import ./questions { Question }
import ./replies { Reply }
import ./search
import ./shape { Shape, marks_to_fill }
import ./standing_place
import ./tellings { Telling }
import ./turns { Effect, Turn }
import ./words { Word }

pub type Conversation {
  shape: Shape,
  options: Options,
  // It spells the open codes, which may be far too many to list.
  open: Graph,
  // Each reply makes a new conversation, which shares these with the old one.
  first: Frozen<Telling>,
  later: List<Frozen<Turn>> = [],
}
  // Some code is always open, and every open code has the shape.
  claim is_trim(@open.nodes) and leads_to_end(@open.nodes, root)
  claim every code: Code {
    if spells(@open.nodes, root, code.bytes) { @shape.describes(code.bytes) }
  }

pub spec fn Conversation.is_open(self, code: [u8]) -> Bool { spells(@open.nodes, root, code) }

// Whether two open codes differ at a position.
pub spec fn Conversation.is_in_doubt(self, position: Int) -> Bool {
  differences.vary_at(position, code => @is_open(code))
}

// Why a reply can't be used. A word that's named is the first that no reading gets past.
pub type BadReply = not_understood(Word) | leaves_no_code | too_many_to_correct

// This leaves the word out, since it may be part of a private code and messages get logged.
BadReply is Shown {
  fn text(self) -> Text {
    match self {
      :not_understood(word) => "the word at byte {word.start} of the reply wasn't understood"
      :leaves_no_code => "the reply leaves no code open"
      :too_many_to_correct => "too many codes are open for a correction by place"
    }
  }
}

// Opens all the codes that a transcript can mean. It fails just as `parse` does.
pub fn Conversation.new(
  transcript: Str,
  expected: Shape,
  options: Options = Options {},
) -> Conversation fails NoFit {
  spec puzzle = tellings.puzzle_for(words.split(transcript), expected, options.fillers)

  claim succeeds == puzzle.has_answer()
  claim if succeeds {
    result.shape == expected
      and result.options == options
      and every code: Code { result.is_open(code.bytes) == puzzle.can_mean(code.bytes) }
  }

  first = Telling.new(words.split(transcript), expected, options.fillers)
  open = first.readings
  prove every code: Code {
    if puzzle.can_mean(code.bytes) { expected.describes(code.bytes) }
  } by {
    meaning.meant_code_fits(puzzle, code.bytes)
  }

  if not open.has_path() { fail spelled.why_stuck(first) }
  Conversation { shape: expected, options, open, first: Frozen.of(first) }
}

// Reports the open codes as `parse` does.
pub fn Conversation.open_codes(self) -> Parsed {
  // The candidates are all the open codes, each once, unless there are more than the limit.
  claim if result is not :too_many(_) {
    every code: Code {
      @is_open(code.bytes) == any each in listed(result) { each.text.bytes == code.bytes }
    }
  }

  claim if result is :several(all, reported) {
    2 <= all.size <= @options.max_candidates
      and (every i in 1..all.size { all[i - 1].text < all[i].text })
      and differences.are_exact(reported, all.map(candidate => candidate.text))
  }

  claim if result is :too_many(reported) {
    @has_too_many() and differences.are_exact_for(reported, code => @is_open(code))
  }

  claim every candidate in listed(result) {
    accounts.accounts_for_turns(
      candidate,
      @words_by_turn(),
      @options.fillers,
      marks_to_fill(@shape),
    )
  }

  codes =
    search.codes(@open, @options.max_candidates) else return :too_many(search.differences(@open))

  found = codes.map(code => turns.candidate(code, @first.value, @later, @shape))
  spoken = @words_by_turn()
  fixed_marks = marks_to_fill(@shape)
  for candidate in found {
    if not accounts.accounts_for_turns(candidate, spoken, @options.fillers, fixed_marks) {
      panic("each turn's reading covers all its words")
    }
  }

  spelled.report(found)
}

spec fn Conversation.has_too_many(self) -> Bool {
  any codes: List<Text> {
    codes.size > @options.max_candidates and search.are_codes_of(codes, @open.nodes)
  }
}

fn Conversation.words_by_turn(self) -> List<List<Word>> {
  var all: List<List<Word>> = [@first.said.words]
  for turn in @later { all.push(turn.words) }
  all
}

// Asks about the first position where the open codes differ. Returns none if just one is open.
pub fn Conversation.question(self) -> Question? {
  claim (result is not none) == any position: Size { @is_in_doubt(position) }
  claim if result is some(asked) {
    @is_in_doubt(asked.position)
      and every earlier in 0..asked.position { not @is_in_doubt(earlier) }
  }

  // The choices are just what the open codes have there.
  claim if result is some(asked) {
    (every code: Code {
      if @is_open(code.bytes) {
        asked.choices.any(choice => choice.is_in(code.bytes, asked.position))
      }
    })
      and every choice in asked.choices {
        any code: Code {
          @is_open(code.bytes) and choice.is_in(code.bytes, asked.position)
        }
      }
  }

  found = search.differences(@open)
  first = try found.first()

  prove every earlier in 0..first.position { not @is_in_doubt(earlier) } by {
    position: Size = earlier
    prove not differences.vary_at(position, code => spells(@open.nodes, root, code))
  }

  asked = questions.about(first, search.any_code(@open)[..first.position], @shape)
  prove every code: Code {
    if @is_open(code.bytes) {
      asked.choices.any(choice => choice.is_in(code.bytes, asked.position))
    }
  }

  asked
}

// Returns the conversation after a reply, and leaves this one as it is.
pub fn Conversation.reply(self, transcript: Str) -> Conversation fails BadReply {
  // The reply as an answer or a correction, and as a saying of the whole code.
  spec meant = hear(self, words.split(transcript), @question())
  spec puzzle = tellings.puzzle_for(words.split(transcript), @shape, @options.fillers)

  claim if succeeds { result.shape == @shape and result.options == @options }

  // An answer keeps just the codes that have a choice that it picks, and fails only if there's
  // none.
  claim if @question() is some(asked) and not meant.answers.is_empty() {
    every code: Code {
      (succeeds and result.is_open(code.bytes))
        == (@is_open(code.bytes) and has_choice(code.bytes, asked.position, meant.picked()))
    }
  }

  // A repeat keeps just the codes that it can mean too, and fails only if there's none.
  claim if meant.answers.is_empty() and meant.corrections.is_empty() {
    every code: Code {
      (succeeds and result.is_open(code.bytes))
        == (@is_open(code.bytes) and puzzle.can_mean(code.bytes))
    }
  }

  said = words.split(transcript)
  question = @question()
  heard = hear(self, said, question)
  if question is some(asked) and not heard.answers.is_empty() {
    kept = narrowing.with_choice(@open, asked.position, heard.picked())
    return @after(said, :answered(asked.position, heard.answers), kept)
  }

  telling = Telling.new(said, @shape, @options.fillers)
  kept = narrowing.also_in(@open, telling.readings)
  if not heard.corrections.is_empty() {
    revisions = @revisions(heard.corrections, telling, kept)
    results = changes.apply(revisions, @shape)
    return @after(said, :corrected(heard.corrections, revisions, telling), results)
  }

  if not kept.has_path()
      and heard.unknown_word(said, @options.fillers, @shape.takes_whole_words) is some(word) {
    fail :not_understood(Word { ..word, turn: @later.size + 1 })
  }

  @after(said, :repeated(telling), kept)
}

// This is no method, so that proved.stet can use it and the package's callers can't.
pub fn hear(talk: Conversation, said: [Word], question: Question?) -> Reply {
  choices = (question?.choices else []).map(choice => choice.character)
  replies.read(said, talk.options.fillers, talk.shape.takes_whole_words, choices)
}

// `repeated` spells the open codes that the reply can mean as a repeat.
fn Conversation.revisions(
  self,
  corrections: [CorrectionByPlace],
  telling: Telling,
  repeated: Graph,
) -> List<Revision> fails BadReply {
  proved require is_trim(repeated.nodes)

  codes = search.codes(@open, @options.max_candidates) else fail :too_many_to_correct
  kept = Set.of(search.codes(repeated, codes.size) else panic("a repeat adds no code"))
  codes.map(code => {
    is_repeated = kept.has(code) and not standing_place.is_taken_back(corrections, telling, code)
    Revision { code, changes: changes.to_code(code, corrections), is_repeated }
  })
}

fn Conversation.after(self, said: [Word], take effect: Effect, take open: Graph) -> Conversation
    fails BadReply {
  proved require is_trim(open.nodes)
  proved require every code: Code {
    if spells(open.nodes, root, code.bytes) { @shape.describes(code.bytes) }
  }

  if not open.has_path() { fail :leaves_no_code }
  Conversation { ..copy self, open, later: copy @later + [Frozen.of(Turn { words: said, effect })] }
}
