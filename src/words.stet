// Splits a transcript into words, leaving out the punctuation that a transcriber adds.

import ./vocabulary

// `start` counts bytes from the start of the transcript.
pub data Word { text: Text, start: Size }

const opening_marks = ascii_set("\"'(")
const closing_marks = ascii_set("\"').?!:")

pub fn split(transcript: Str) -> List<Word> {
  var words = List<Word>(), start: Size = 0, at: Size = 0
  for c in transcript.chars {
    if is_separator(c) {
      add_token(edit words, transcript, start, at)
      start = at + c.utf8_size()
    }

    at += c.utf8_size()
  }

  add_token(edit words, transcript, start, transcript.size)
  words
}

fn is_separator(c: Char) -> Bool { c.is_space() or c is ',' | ';' | '—' | '…' | '“' | '”' | '‘' }

// Adds the words of start..end, which is what lies between two separators.
fn add_token(edit words: List<Word>, transcript: Str, start: Size, end: Size) {
  token = transcript[start..end]
  if token.size == 1 or token == "’" {
    // A mark that stands alone isn't a sentence's punctuation, so the speaker must have named it.
    if not is_attached(token, transcript[..start], transcript[end..]) {
      words.push(Word { text: token, start })
    }
  } else if token.size == 3 and token[0] is '"' | '\'' and token[2] == token[0] {
    words.push(Word { text: token[1..2], start: start + 1 })
  } else {
    add_trimmed(edit words, token, start)
  }
}

// Whether a mark belongs to a word that only other punctuation parts it from, as the last marks of
// `“seven”.` and `"seven,"` do.
fn is_attached(mark: Str, before: Str, after: Str) -> Bool {
  is_end_quote = mark is "\"" | "'" | "’" | ")"
  if before.ends_with("”") or before.ends_with("…") {
    is_end_quote or closing_marks.has(mark[0])
  } else if after.starts_with("“") or after.starts_with("‘") or after.starts_with("…") {
    opening_marks.has(mark[0])
  } else if before.ends_with(",") or before.ends_with(";") or before.ends_with("—") {
    is_end_quote and not after.starts_with(",")
  } else {
    false
  }
}

fn add_trimmed(edit words: List<Word>, token: Str, start: Size) {
  opened = token.trim_start_chars(opening_marks)
  text = opened.trim_end_chars(closing_marks).trim_suffix("’").trim_end_chars(closing_marks)
  var at = start + token.size - opened.size
  for part in parts_of(text) {
    if not part.is_empty() { words.push(Word { text: part, start: at }) }
    at += part.size + 1
  }
}

// The hyphen in "twenty-three" is the transcriber's guess, so the numbers are separate words.
fn parts_of(text: Str) -> List<Str> {
  parts = text.split('-').list()
  if parts.all(part => vocabulary.is_number_word(part.lower_ascii())) { parts } else { [text] }
}

// The spelling by which a word is looked up.
internal fn Word.key(self) -> Text { @text.lower_ascii().replace("’", "'").replace("–", "-") }

internal fn Word.is_in_capitals(self) -> Bool { @text == @text.upper_ascii() }

pub fn keys(words: [Word]) -> List<Text> { words.map(word => word.key()) }
