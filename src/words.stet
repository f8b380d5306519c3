// Splits a transcript into words, leaving out the punctuation that a transcriber adds.

import ./vocabulary

// `start` counts bytes from the start of the transcript. In a conversation, `turn` says which one
// that is: 0 for the first, 1 for the first reply, and so on.
pub data Word { text: Text, start: Size, turn: Size = 0 }

const opening_marks = ascii_set("\"'(")
const closing_marks = ascii_set("\"').?!:")

// The words are pieces of text[..end], in order and without overlap, and each character there is in
// one of them or may be left out.
pub spec fn are_words_of(words: [Word], text: [u8], end: Int) -> Bool {
  (every word in words {
    word.text.size > 0
      and word.start + word.text.size <= end
      and appears_at(text, word.text.bytes, word.start)
  })
    and (every i in 1..words.size {
      words[i - 1].start + words[i - 1].text.size <= words[i].start
    })
    and every at in 0..min(end, text.size) {
      if utf8_whole(text, at) { is_in_word(words, at) or may_be_left_out(text, at) }
    }
}

spec fn is_in_word(words: [Word], at: Int) -> Bool {
  any word in words { word.start <= at < word.start + word.text.size }
}

// White space may be left out, and so may the transcriber's punctuation. Apart from a comma or a
// semicolon, that doesn't include an ASCII mark that stands alone.
spec fn may_be_left_out(text: [u8], at: Int) -> Bool {
  require 0 <= at < text.size and utf8_whole(text, at)

  point = utf8_point(text, at)
  stands_alone = (at == 0 or text[at - 1] == ' ') and (at + 1 == text.size or text[at + 1] == ' ')
  is_white_space(point)
    or [',', ';', '—', '…', '“', '”', '‘', '’'].any(c => point == Int(c))
    or (text[at] is '"' | '\'' | '(' | ')' | '.' | '?' | '!' | ':' | '-' and not stands_alone)
}

spec fn is_white_space(point: Int) -> Bool {
  point is 0x09..=0x0d | 0x20 | 0x85 | 0xa0 | 0x1680 | 0x2000..=0x200a | 0x2028 | 0x2029 | 0x202f
    | 0x205f | 0x3000
}

pub fn split(transcript: Str) -> List<Word> {
  claim are_words_of(result, transcript.bytes, transcript.size)

  var words = List<Word>(), start: Size = 0, at: Size = 0
  for c in transcript.chars {
    invariant start <= at <= transcript.size and _rest == transcript.bytes[at..]
    invariant are_words_of(words, transcript.bytes, start)

    if is_separator(c) and not (c is ',' | ';' and is_quoted_alone(transcript, at)) {
      add_token(edit words, transcript, start, at)
      start = at + c.utf8_size()
    }

    at += c.utf8_size()
  }

  add_token(edit words, transcript, start, transcript.size)
  words
}

fn is_separator(c: Char) -> Bool { c.is_space() or c is ',' | ';' | '—' | '…' | '“' | '”' | '‘' }

// Adds the words of start..end, which is what lies between two separators.
fn add_token(edit words: List<Word>, transcript: Str, start: Size, end: Size) {
  proved require start <= end <= transcript.size and are_words_of(words, transcript.bytes, start)
  proved require every at in start..end { transcript[at] != ' ' }
  claim are_words_of(words, transcript.bytes, end)

  token = transcript[start..end]
  if token.size == 1 or token == "’" {
    // A mark that stands alone isn't a sentence's punctuation, so the speaker must have named it.
    if not is_attached(token, transcript[..start], transcript[end..]) {
      add_word(edit words, transcript, start, end)
    }
  } else {
    opened = token.trim_start_chars(opening_marks)
    text = without_closing_marks(opened)
    from = end - opened.size
    prove every at in start..from { opening_marks.has(transcript[at]) }
    prove every at in from + text.size..end { is_closing_byte(opened.bytes, at - from) }
    if is_run_of_numbers(text) {
      add_numbers(edit words, transcript, from, from + text.size)
    } else if not text.is_empty() {
      add_word(edit words, transcript, from, from + text.size)
    } else if first_quoted_mark(transcript, start, end) is some(at) {
      add_word(edit words, transcript, at, at + 1)
    }
  }
}

const quotes: List<(Text, Text)> = [("\"", "\""), ("'", "'"), ("“", "”"), ("‘", "’")]

// Whether there's just one byte between two quotes. A sentence's comma may come inside them too.
fn is_quoted(text: [u8], at: Size) -> Bool {
  after = text[at + 1..]
  quotes.any(((opening, closing)) => {
    text[..at].ends_with(opening)
      and (after.starts_with(closing) or after.starts_with(",{closing}"))
  })
}

// The comma of `"seven","eight"` is between quotes too, but they aren't its own.
fn is_quoted_alone(text: Str, at: Size) -> Bool {
  is_quoted(text.bytes, at) and quotes.any(((opening, _)) => {
    text[..at].strip_suffix(opening) is some(before)
      and (before.is_empty() or before.ends_with(" ") or before.ends_with("("))
  })
}

fn first_quoted_mark(transcript: Str, start: Size, end: Size) -> Size? {
  claim if result is some(at) { start <= at < end }

  for at in start..end {
    if is_quoted(transcript.bytes, at) { return at }
  }

  none
}

fn add_word(edit words: List<Word>, transcript: Str, start: Size, end: Size) {
  proved require start < end <= transcript.size and are_words_of(words, transcript.bytes, start)
  claim are_words_of(words, transcript.bytes, end)

  words.push(Word { text: transcript[start..end], start })
}

// Whether a mark belongs to a word that only other punctuation parts it from, as the last marks of
// `“seven”.` and `"seven,"` do.
fn is_attached(mark: Str, before: Str, after: Str) -> Bool {
  is_end_quote = mark is "\"" | "'" | "’" | ")"
  if before.ends_with("”") or before.ends_with("…") {
    is_end_quote or closing_marks.has(mark[0])
  } else if after.starts_with("“") or after.starts_with("‘") or after.starts_with("…") {
    opening_marks.has(mark[0])
  } else if before.ends_with(",") or before.ends_with(";") or before.ends_with("—") {
    is_end_quote and not after.starts_with(",")
  } else {
    false
  }
}

fn without_closing_marks(token: Str) -> Str {
  claim result.size <= token.size
  claim every at in result.size..token.size { is_closing_byte(token.bytes, at) }

  token.trim_end_chars(closing_marks).trim_suffix("’").trim_end_chars(closing_marks)
}

spec fn is_closing_byte(text: [u8], at: Int) -> Bool {
  require 0 <= at < text.size

  closing_marks.has(text[at]) or is_continuation_byte(text, at) or appears_at(text, "’", at)
}

// The hyphens in "twenty-three" and "triple-A" are the transcriber's guess, so the parts are
// separate words. Those in "TEN-123" and "A-to-Z" may be the code's.
fn is_run_of_numbers(text: Str) -> Bool {
  has_sure_number = text.split('-').any(part => {
    part != part.upper_ascii() and vocabulary.is_sure_number_word(part.lower_ascii())
  })

  text.split('-').all(part => {
    vocabulary.is_number_word(part.lower_ascii()) or (has_sure_number and is_characters(part))
  })
}

// Whether it's one letter, or else capitals and digits.
fn is_characters(part: Str) -> Bool {
  not part.is_empty()
    and part.bytes.all(c => c.is_letter() or c.is_digit())
    and (part.size == 1 or part == part.upper_ascii())
}

fn add_numbers(edit words: List<Word>, transcript: Str, start: Size, end: Size) {
  proved require start <= end <= transcript.size and are_words_of(words, transcript.bytes, start)
  proved require every at in start..end { transcript[at] != ' ' }
  claim are_words_of(words, transcript.bytes, end)

  var from = start
  for at in start + 1..end - 1 {
    if transcript[at] == '-' and at > from {
      add_word(edit words, transcript, from, at)
      from = at + 1
    }
  }

  if from < end { add_word(edit words, transcript, from, end) }
}

// The spelling by which a word is looked up.
internal fn Word.key(self) -> Text { @text.lower_ascii().replace("’", "'").replace("–", "-") }

internal fn Word.is_in_capitals(self) -> Bool { @text == @text.upper_ascii() }

pub fn keys(words: [Word]) -> List<Text> { words.map(word => word.key()) }
