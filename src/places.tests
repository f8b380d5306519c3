import ./words

// The character of a code at the place that some words name.
fn character_at(transcript: Str, declared: [Text] = []) -> Text {
  code = "A1-b2-C3"
  named =
    read(words.keys(words.split(transcript)), Fillers.new(declared)).named else return "(no place)"
  position = named.place.position_in(code) else return "(none)"
  code[position..position + 1]
}

test character_at {
  "the third character is", []                             => "-"
  "The third letter is", []                                => "C"
  "the 3rd digit is", []                                   => "3"
  "second number is", []                                   => "2"
  "the last letter is", []                                 => "C"
  "the last character is", []                              => "3"
  "the fourth letter is", []                               => "(none)"
  "the 21st letter is", []                                 => "(no place)"
  "the first word is", []                                  => "(no place)"
  "the first letter", []                                   => "(no place)"
  "um the um first um letter um is", ["um"]                => "A"
  "the last number is", ["the", "is", "number is", "last"] => "3"
  "first of all, the second letter is", ["first of all"]   => "b"
}

test "each place up to the twentieth has two names" {
  names = """
    first second third fourth fifth sixth seventh eighth ninth tenth eleventh twelfth thirteenth
    fourteenth fifteenth sixteenth seventeenth eighteenth nineteenth twentieth
    """.words()
    .list()
  index = each(0..20)
  ending = ["st", "nd", "rd"].get(index) else "th"
  for name in [copy names[index], "{index + 1}{ending}"] {
    place = read([name, "character", "is"], Fillers.empty()).named?.place
    expect place?.position_in("x".repeat(20)) == index
  }
}
