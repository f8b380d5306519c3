// When a word that tells the package what to do may be a whole word instead.

import spelled { Fillers, Options, Shape }
import ../helpers { all_codes }

fn heard(transcript: Str, whole_words: Bool = true) -> List<Text> {
  all_codes(transcript, Shape.new(`.*`, whole_words), Options { fillers: Fillers.new(["um"]) })
}

// These may be whole words anywhere.
const everyday: List<Text> = ["big", "cap", "little", "lower", "quad", "small", "upper"]

const others: List<Text> = [
  "capital", "capitol", "uppercase", "upper case", "lowercase", "lower case", "double", "triple",
  "treble", "quadruple",
]

test "every word for a case or a repeat may be a whole word before an ordinary one" {
  name = each(everyday + others)
  for next in ["group", "Group", "o'brien", "um group"] {
    code = "{name.replace(" ", "")}{next.trim_prefix("um ").lower_ascii()}"
    expect heard("{name} {next}").has(code)
    expect heard("one {name} {next} dot").has("1{code}.")
    expect heard("{name} {next}", whole_words: false) == []
  }
}

test "before a word with a meaning, it's only an instruction" {
  name = each(others)
  for next in ["l", "bee", "mike", "john", "one", "dot", "AB", "a1", "hundred", "and", "um l", ""] {
    expect not heard("{name} {next}").any(code => code.starts_with(name.replace(" ", "")))
  }
}

test "rather is read just as wait is" {
  around: List<Text> = ["", "dan", "dot", "j r", "one", "capital", "double", "sorry", "NO"]
  before = each(around)
  for after in around {
    for whole_words in [false, true] {
      with_wait = heard("{before} wait {after}", whole_words)
      expect heard("{before} rather {after}", whole_words)
        == with_wait.map(code => code.replace("wait", "rather").replace("Wait", "Rather")).sorted()
    }
  }
}
