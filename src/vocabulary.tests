import ./speech

test "each word of an alphabet starts with its letter, and stands for nothing else" {
  for key, entry in entries {
    if entry.sense == :alphabet_word { expect entry.readings == [key[..1]] }
  }
}

// The tests of the spoken form only try pairs in full, and a name could be longer than that.
test "no name reaches from one character's spoken form into the next" {
  var first_words = Set<Text>()
  first_words.extend(["capital", "lowercase"])
  for code in 32..127 {
    character = u8(code)
    name = if character.is_letter() {
      "{Char(character.lower_ascii())}"
    } else {
      usual_name(character)
    }

    first_words.add(name.cut(' ').0)
  }

  for key, _ in entries {
    parts = key.words().list()
    if parts.all(word => speech.uses_word(word)) {
      expect not parts[1..].any(word => first_words.has(word))
    }
  }
}
