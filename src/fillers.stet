// Words that the caller has declared may mean nothing, such as "um" or "you know".

import ./speech
import ./words

// Each filler is kept as the keys of its words.
pub type Fillers { phrases: List<List<Text>> }

// A filler has no words, or only words that `speak` relies on, such as "seven" or "dash". Skipping
// those would give a spoken code a second reading.
pub data BadFiller { filler: Text }

BadFiller is Shown {
  fn text(self) -> Text {
    "\"{@filler}\" can't be a filler, since it's blank or is needed to spell codes"
  }
}

pub fn Fillers.new(declared: [Text]) -> Fillers fails BadFiller {
  var phrases = List<List<Text>>()
  for filler in declared {
    keys = words.keys(words.split(filler))

    // A lone letter is safe, since `speak` always gives a letter a clue.
    is_letter = keys is [only] and only.size == 1
    if not is_letter and keys.all(key => speech.uses_word(key)) { fail BadFiller { filler } }
    phrases.push(keys)
  }

  Fillers { phrases }
}

pub fn Fillers.empty() -> Fillers { Fillers { phrases: [] } }

internal fn Fillers.except(self, is_left_out: fn([Text]) -> Bool) -> Fillers {
  Fillers { phrases: @phrases.filter(keys => not is_left_out(keys)) }
}

// For each filler that starts at a word, returns the index of the word after it.
internal fn Fillers.ends_from(self, keys: [Text], at: Size) -> List<Size> {
  @phrases
    .filter(phrase => keys[at..].first_items(phrase.size) == phrase)
    .map(phrase => at + phrase.size)
}
