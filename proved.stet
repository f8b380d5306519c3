// Rules about several of the package's calls.

import ./spelled { Conversation, Options, Shape }
import ./src/conversation
import ./src/dictation
import ./src/meaning { Code }
import ./src/narrowing { has_choice }
import ./src/read_back
import ./src/speech
import ./src/words

// Under any shape and options, a code's spoken form parses to that code alone, provided that its
// words are read as the characters that were said.
pub fn spoken_code_parses_back(code: Str, shape: Shape, options: Options) -> Bool {
  claim result

  spoken = spelled.speak(code, shape) catch _ { return true }
  said = dictation.read(words.split(spoken), shape, options.fillers)
  glyphs = speech.glyphs_of(code, shape)
  if not read_back.only_says(said, glyphs) { return true }

  heard_as = read_back.shape_for(said, shape)
  proof read_back.spoken_code_has_one_meaning(said, shape, glyphs, code.bytes)
  proof read_back.spoken_code_means_itself(said, heard_as, glyphs, code.bytes)
  prove meaning.puzzle_of(said, heard_as).can_mean(Code { bytes: code.bytes }.bytes)
  parsed = spelled.parse(spoken, shape, options) catch _ { return false }
  prove if parsed is :several(all, _) {
    every each in all { each.text == code }
  } by {
    if parsed is :several(all, _) {
      prove every each in all { each.text == code } by {
        wrapped = Code { bytes: each.text.bytes }
        prove meaning.puzzle_of(said, heard_as).can_mean(wrapped.bytes)
      }
    }
  }

  prove if parsed is :several(all, _) { all[0].text < all[1].text }

  parsed is :one(only) and only.text == code
}

// Whichever open code a speaker means, answering each question with its words for the true choice
// ends with that code alone, and each question is about a later position than the one before.
// That's provided that those words are read as picking just that choice.
pub fn true_answers_settle_the_code(start: Conversation, meant: [u8]) -> Bool {
  proved require start.is_open(meant)
  claim result

  var talk = copy start, settled: Size = 0
  while talk.question() is some(asked) {
    invariant talk.is_open(meant) and settled <= meant.size + 1
    invariant every position in 0..settled { not talk.is_in_doubt(position) }
    decreases meant.size + 1 - settled

    if asked.position < settled { return false }
    proof open_code_reaches_doubt(talk, meant, asked.position)
    character = meant.get(asked.position).map(byte => Char(byte))
    prove asked.choices.any(choice => choice.is_in(Code { bytes: meant }.bytes, asked.position))
    truth = asked.choices.first_where(choice => choice.character == character) else return false
    heard = conversation.hear(talk, words.split(truth.words), asked)
    if heard.picked() != [character] { return true }

    prove not heard.answers.is_empty()
    prove has_choice(Code { bytes: meant }.bytes, asked.position, heard.picked())
    next = talk.reply(truth.words) catch _ { return false }
    prove every code: Code {
      if next.is_open(code.bytes) {
        talk.is_open(code.bytes) and code.bytes.get(asked.position) == meant.get(asked.position)
      }
    }

    prove every position in 0..asked.position { not next.is_in_doubt(position) } by {
      prove not talk.is_in_doubt(position)
    }

    talk = next
    settled = asked.position + 1
  }

  prove every other: Text {
    if talk.is_open(other.bytes) { other.bytes == meant }
  } by {
    codes_without_doubt_are_one(talk, other.bytes, meant)
  }

  parsed = talk.open_codes()

  // Without this step, the proof needs a long search to rule out several codes.
  prove if parsed is :several(all, _) {
    every each in all { each.text.bytes == meant }
  } by {
    if parsed is :several(all, _) {
      prove every each in all { each.text.bytes == meant } by {
        prove talk.is_open(Code { bytes: each.text.bytes }.bytes)
      }
    }
  }

  prove if parsed is :several(all, _) { all[0].text < all[1].text }
  parsed is :one(only) and only.text.bytes == meant
}

proof fn open_code_reaches_doubt(talk: Conversation, code: [u8], position: Size) {
  require talk.is_open(code), talk.is_in_doubt(position)
  require every earlier in 0..position { not talk.is_in_doubt(earlier) }
  claim position <= code.size
}

proof fn codes_without_doubt_are_one(talk: Conversation, a: [u8], b: [u8]) {
  require a.size <= 1 << 48, b.size <= 1 << 48
  require talk.is_open(a), talk.is_open(b), every position: Size { not talk.is_in_doubt(position) }
  claim a == b

  prove every at: Size { a.get(at) == b.get(at) } by { prove not talk.is_in_doubt(at) }
  prove a.get(a.size) == b.get(a.size)
  prove every at in 0..a.size { a.get(at) == b.get(at) }
}
