// Words that stand for their own characters.

import ./terms { Reading }
import ./vocabulary
import ./words { Word }

// A transcriber often runs characters together, as in "AB123" or "jo@example.com". Returns the
// readings of such a word, and none for an ordinary one.
pub fn written(word: Word) -> List<Reading> {
  key = word.key()
  if not key.bytes.all(c => c is '!'..='~') { return [] }
  if is_ordinary(key) and not (key.size > 1 and word.is_in_capitals()) { return [] }

  // The marks in "A-B-C", "12:30" and "B.A." may be the speaker's, or only the transcriber's style.
  var bare = key.replace("-", "").replace(":", "")
  if key.split('.').all(part => part.size == 1 and part[0].is_letter()) {
    bare = key.replace(".", "")
  }

  var texts: List<Text> = [key]
  if not bare.is_empty() { texts.push_unique(bare) }
  texts.map(text => Reading { text, manner: :written })
}

// Whether it has a name among its parts, like "alpha-bravo" or "seven...eight". The short names are
// left out, since "be" and "ee" are as likely to be letters of a code.
pub fn joins_name(word: Word) -> Bool {
  text = word.text.replace("–", "-").replace("...", "-")
  text.bytes.all(c => c.is_letter() or c.is_digit() or c == '-') and text.split('-').any(part => {
    key = part.lower_ascii()
    part != part.upper_ascii()
      and (key.size > 2 or key == "oh")
      and vocabulary.find(key) is not none
  })
}

// Whether it's hyphenated words, like "uh-huh", and not characters, like "a-b", "AB-CD" or "ab-12".
// An address is no hyphenated word, even if it has one in it.
pub fn joins_words(word: Word) -> Bool {
  text = word.text.replace("’", "'").replace("–", "-")
  text.has('-')
    and not text.bytes.any(c => c.is_digit() or c == '@')
    and text.split('-').any(part => {
      is_ordinary(part) and part.bytes.count(c => c.is_letter()) > 1 and part != part.upper_ascii()
    })
}

// Whether it's made of letters, like "smith" or "o'brien".
pub fn is_ordinary(key: Str) -> Bool {
  key.bytes.any(c => c.is_letter()) and key.bytes.all(c => c.is_letter() or c == '\'')
}
