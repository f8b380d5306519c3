// Splits a transcript into words, leaving out the punctuation that a transcriber adds.

import ./vocabulary

// `start` counts bytes from the start of the transcript.
pub data Word { text: Text, start: Size }

const opening_marks = ascii_set("\"'(")
const closing_marks = ascii_set("\"').?!:")

pub fn split(transcript: Str) -> List<Word> {
  var words = List<Word>(), start: Size = 0, at: Size = 0
  for c in transcript.chars {
    if is_separator(c) {
      add_word(edit words, transcript[start..at], start)
      start = at + c.utf8_size()
    }

    at += c.utf8_size()
  }

  add_word(edit words, transcript[start..], start)
  words
}

fn is_separator(c: Char) -> Bool { c.is_space() or c is ',' | ';' | '—' | '…' | '“' | '”' | '‘' }

fn add_word(edit words: List<Word>, token: Str, start: Size) {
  // A mark that stands alone isn't a sentence's punctuation, so the speaker must have named it.
  if token.size == 1 {
    words.push(Word { text: token, start })
    return
  }

  opened = token.trim_start_chars(opening_marks)
  text = opened.trim_end_chars(closing_marks).trim_suffix("’").trim_end_chars(closing_marks)
  var at = start + token.size - opened.size
  for part in parts_of(text) {
    if not part.is_empty() { words.push(Word { text: part, start: at }) }
    at += part.size + 1
  }
}

// The hyphen in "twenty-three" is the transcriber's guess, so the numbers are separate words.
fn parts_of(text: Str) -> List<Str> {
  parts = text.split('-').list()
  if parts.all(part => vocabulary.is_number_word(part.lower_ascii())) { parts } else { [text] }
}

// The spelling by which a word is looked up.
internal fn Word.key(self) -> Text { @text.lower_ascii().replace("’", "'").replace("–", "-") }

internal fn Word.is_in_capitals(self) -> Bool { @text == @text.upper_ascii() }

pub fn keys(words: [Word]) -> List<Text> { words.map(word => word.key()) }
