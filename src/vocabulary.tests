import ../spelled { Fillers, Options, Shape }
import ../tests/helpers { all_codes }
import ./speech

test "each word of an alphabet starts with its letter, and stands for nothing else" {
  for key, entry in entries {
    if entry.sense == :alphabet_word { expect entry.readings == [key[..1]] }
  }
}

// The tests of the spoken form only try pairs in full, and a name could be longer than that.
test "no name reaches from one character's spoken form into the next" {
  var first_words = Set<Text>()
  first_words.extend(["capital", "lowercase"])
  for code in 32..127 {
    character = u8(code)
    name = if character.is_letter() {
      "{Char(character.lower_ascii())}"
    } else {
      usual_name(character)
    }

    first_words.add(name.cut(' ').0)
  }

  for key, _ in entries {
    parts = key.words().list()
    if parts.all(word => speech.uses_word(word)) {
      expect not parts[1..].any(word => first_words.has(word))
    }
  }
}

// An alphabet's word is always the clue, and a lone letter, "as in" or "all caps" never is.
fn names_with_other_meanings() -> List<Text> {
  entries.keys().filter(key => {
    key.cut(' ').0.size > 1 and entries[key].sense is not :alphabet_word | :as_in | :whole_case(_)
  })
}

fn spells(name: Str) -> Bool {
  entry = entries.get(name) else return false
  not entry.readings.is_empty() or entry.sense is :scale(_) | :plural(_)
}

test "after for, a name may be the clue of its own first letter, and is otherwise read as before" {
  shape = Shape.new(`.*`)
  for name in names_with_other_meanings() {
    // A correction would take back "for" and "four" differently.
    if entries[name].sense == :correction { continue }
    for letter in "abcdefghijklmnopqrstuvwxyz".char_list() {
      var meant = all_codes("{letter} four {name} dot", shape)
      if spells(name) and name.starts_with("{letter}") { meant.push_unique("{letter}.") }
      said = "{letter} for {name} dot"
      expect (said, all_codes(said, shape)) == (said, meant.sorted())
    }
  }
}

test "any name or filler may be the clue after for or like, whatever else is declared" {
  link = each("for", "like")
  shape = Shape.new(`.*`, whole_words: each(false, true))
  for name in names_with_other_meanings() + ["okay", "um", "uh-huh", "it's"] {
    lists: List<List<Text>> = [[], [name], [link], [name, link]]
    for declared in lists {
      if not spells(name) and not declared.has(name) { continue }
      options = Options { fillers: Fillers.new(declared + ["well"]) catch _ { continue } }
      said = "capital {name[..1]} {link} well {name} dot"
      code = "{name[..1].upper_ascii()}."
      expect all_codes(said, shape, options).has(code)
    }
  }
}
