// Settles a code over several turns of talk.

import ../spelled { NoFit, Options, Parsed }
import ./accounts
import ./changes { Revision }
import ./differences
import ./graph { Graph, is_trim, leads_to_end, root, spells }
import ./meaning { Code, Puzzle }
import ./narrowing
import ./questions { Question }
import ./replies
import ./search
import ./shape { Shape }
import ./turns { Effect, Telling, Turn }
import ./words { Word }

pub type Conversation {
  shape: Shape,
  options: Options,
  // It spells the open codes, which may be far too many to list.
  open: Graph,
  // Each reply makes a new conversation, which shares these with the old one.
  first: Frozen<Telling>,
  later: List<Frozen<Turn>> = [],
}
  claim is_trim(@open.nodes)

// Why a reply can't be used. A word that's named is the first that no reading gets past.
pub type BadReply = not_understood(Word) | leaves_no_code | too_many_to_correct

// This leaves the word out, since it may be part of a private code and messages get logged.
BadReply is Shown {
  fn text(self) -> Text {
    match self {
      :not_understood(word) => "the word at byte {word.start} of the reply wasn't understood"
      :leaves_no_code => "the reply leaves no code open"
      :too_many_to_correct => "too many codes are open for a correction by place"
    }
  }
}

// Opens all the codes that a transcript can mean. It fails just as `parse` does.
pub fn Conversation.new(
  transcript: Str,
  expected: Shape,
  options: Options = Options {},
) -> Conversation fails NoFit {
  first = Telling.new(transcript, expected, options.fillers)
  open = first.readings
  if not open.has_path() { fail spelled.why_stuck(first.said, open.terms_reached) }
  Conversation { shape: expected, options, open, first: Frozen.of(first) }
}

// Reports the open codes as `parse` does.
pub fn Conversation.open_codes(self) -> Parsed {
  codes =
    search.codes(@open, @options.max_candidates) else return :too_many(search.differences(@open))

  found = codes.map(code => turns.candidate(code, @first.value, @later, @shape))
  spoken = @words_by_turn()
  for candidate in found {
    if not accounts.accounts_for_turns(candidate, spoken, @options.fillers) {
      panic("each turn's reading covers all its words")
    }
  }

  if found.size == 1 { return :one(found[0]) }
  reported = differences.between(found.map(candidate => candidate.text))
  :several(found, reported)
}

fn Conversation.words_by_turn(self) -> List<List<Word>> {
  var all: List<List<Word>> = [@first.said.words]
  for turn in @later { all.push(turn.words) }
  all
}

// Asks about the first position where the open codes differ. Returns none if just one is open.
pub fn Conversation.question(self) -> Question? {
  found = search.differences(@open)
  first = try found.first()
  questions.about(first, search.any_code(@open)[..first.position], @shape)
}

// Returns the conversation after a reply, and leaves this one as it is.
pub fn Conversation.reply(self, transcript: Str) -> Conversation fails BadReply {
  said = words.split(transcript)
  asked = @question()
  choices = (asked?.choices else []).map(choice => choice.character)
  heard = replies.read(said, @options.fillers, @shape.takes_whole_words, choices)
  if asked is some(question) and not heard.answers.is_empty() {
    picked = heard.answers.map(answer => answer.choice)
    kept = narrowing.with_choice(@open, question.position, picked)
    return @after(said, :answered(question.position, heard.answers), kept)
  }

  telling = Telling.new(transcript, @shape, @options.fillers)
  kept = narrowing.also_in(@open, telling.readings)
  if not heard.corrections.is_empty() {
    codes = search.codes(@open, @options.max_candidates) else fail :too_many_to_correct
    repeated = Set.of(search.codes(kept, codes.size) else panic("a repeat adds no code"))
    revisions = codes.map(code => {
      Revision {
        code,
        changes: changes.to_code(code, heard.corrections),
        is_repeated: repeated.has(code),
      }
    })

    results = changes.apply(revisions, @shape)
    return @after(said, :corrected(heard.corrections, revisions, telling), results)
  }

  if not kept.has_path()
      and heard.unknown_word(said, @options.fillers, @shape.takes_whole_words) is some(word) {
    fail :not_understood(Word { ..word, turn: @later.size + 1 })
  }

  @after(said, :repeated(telling), kept)
}

fn Conversation.after(self, said: [Word], take effect: Effect, take open: Graph) -> Conversation
    fails BadReply {
  proved require is_trim(open.nodes)

  if not open.has_path() { fail :leaves_no_code }
  Conversation { ..self, open, later: @later + [Frozen.of(Turn { words: said, effect })] }
}
