// Tests the one step of the round trip that isn't proved.

import ./fillers { Fillers }
import ./speech
import ./vocabulary { Case }

// Every glyph that `speak` may say.
fn all_glyphs() -> List<Glyph> {
  var all = List<Glyph>()
  for code in 32..127 {
    character = u8(code)
    if character is 'A'..='Z' { continue }
    all.push(Glyph { character })
    if character.is_letter() {
      for case in Case.all { all.push(Glyph { character, case }) }
    }
  }

  all
}

fn heard(transcript: Str, fillers: Fillers, whole_words: Bool) -> Dictation {
  dictation.of_words(words.split(transcript), fillers, whole_words, [])
}

fn is_read_back(glyphs: [Glyph], fillers: Fillers, whole_words: Bool) -> Bool {
  only_says(heard(speech.say(glyphs), fillers, whole_words), glyphs)
}

test "every pair of glyphs is read as itself alone" {
  set_time_limit(120s)
  whole_words = each(false, true)
  all = all_glyphs()
  for first in all {
    expect is_read_back([first], Fillers.empty(), whole_words)
    for second in all {
      expect is_read_back([first, second], Fillers.empty(), whole_words)
    }
  }
}

test "any glyphs are read as themselves alone, whatever the fillers" (
  picks: List<u8>,
  declared: List<Text>,
  whole_words: Bool,
) {
  all = all_glyphs()
  letters = "abcdefghijklmnopqrstuvwxyz".char_list().map(letter => "{letter}")
  allowed = declared.filter(filler => {
    _ = Fillers.new([filler]) catch _ { return false }
    true
  })

  expect is_read_back(
    picks.map(pick => all[pick % all.size]),
    Fillers.new(letters + allowed),
    whole_words,
  )
}

test "words with another reading aren't taken for their glyphs" {
  said = heard(each("oh", "one", "zero zero", "", "zero flurb"), Fillers.empty(), false)
  expect not only_says(said, [Glyph { character: '0' }])
}

fn is_spoken(transcript: Str, pattern: Str) -> Bool {
  is_spoken_form(heard(transcript, Fillers.new(["um"]), false), Shape.new(pattern))
}

test is_spoken {
  "one, two", `\d+`                   => true
  "One two.", `\d+`                   => true
  "one, dash, two", `\d-\d`           => true
  "B as in bravo", `[A-Z]`            => true
  "capital B as in bravo", `[A-Za-z]` => true
  "", `\d*`                           => true
  "one, two", `\d-\d`                 => false
  "one, hyphen, two", `\d-\d`         => false
  "one, um, two", `\d+`               => false
  "twelve", `\d+`                     => false
  "12", `\d+`                         => false
  "B as in boy", `[A-Z]`              => false
  "capital B as in bravo", `[A-Z]`    => false
  "A as in alpha", `[A-Z]|[a-z]`      => false
}
