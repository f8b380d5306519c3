// Reads some words as one character, or as a description of one such as "the letter".

import ./candidates { Role }
import ./dictation { Dictation }
import ./fillers { Fillers }
import ./graph { Edge, Graph }
import ./phrases { Glyph, Phrase }
import ./questions
import ./search
import ./shape
import ./vocabulary { Case, Kind }
import ./words { Word }

pub type Pick = character(Glyph) | kind(Kind) | case(Case) | nothing

// Whether it can mean a character, or the end of the code if that's none.
pub fn Pick.matches(self, choice: Char?) -> Bool {
  c = choice else return self == :nothing
  match self {
    :character(glyph) => c.lower_ascii() == Char(glyph.character) and has_case(c, glyph.case)
    :kind(:letter) => c is 'a'..='z' | 'A'..='Z'
    :kind(:digit) => c is '0'..='9'
    :case(case) => has_case(c, case)
    :nothing => false
  }
}

fn has_case(c: Char, case: Case?) -> Bool {
  match case {
    some(:upper) => c is 'A'..='Z'
    some(:lower) => c is 'a'..='z'
    none => true
  }
}

// One thing that the words may mean, and the role of each. Those that say it are `:spelling`.
pub data Saying { pick: Pick, roles: List<Role> }

// `words_read` counts the words before the first that no reading gets past.
pub data Heard { sayings: List<Saying>, words_read: Size }

pub fn read(said: [Word], fillers: Fillers, takes_whole_words: Bool = false) -> Heard {
  heard = hear(dictation.of_words(said, fillers, takes_whole_words, []))
  if not heard.sayings.is_empty() { return heard }

  // "nothing" has to stay an answer even if it's a declared filler.
  others = fillers.except(keys => description(keys) is not none)
  if others == fillers { return heard }
  hear(dictation.of_words(said, others, takes_whole_words, []))
}

fn description(keys: [Text]) -> Pick? {
  name = keys.join(" ")
  match vocabulary.find(name)?.sense {
    some(:kind(kind)) => :kind(kind)
    some(:case(case)) => :case(case)
    else => if name == questions.nothing { :nothing } else { none }
  }
}

// Each description stands in for a character, so that it can be corrected as one is.
fn hear(take said: Dictation) -> Heard {
  var described = Map<Size, Pick>()
  for at, term in said.terms {
    pick = description(term.words.map(word => said.words[word].key())) else continue
    described[said.phrases.size] = pick
    said.phrases.push(Phrase {
      from: at,
      to: at + 1,
      glyphs: [Glyph { character: '?' }],
      sources: [at],
    })
  }

  readings = graph.fit(edit said, shape.one_character)
  var sayings = List<Saying>()
  for node in readings.nodes {
    for edge in node.edges {
      pick = pick_on(edge, said, described) else continue
      if sayings.any(saying => saying.pick == pick) { continue }

      // "B" and "lowercase B" spell the same code, but aren't the same pick.
      var only = copy readings
      for edit each in only.nodes {
        each.edges.retain(other => (pick_on(other, said, described) else pick) == pick)
      }

      code = "{Char(edge.character else continue)}"
      sayings.push(Saying {
        pick,
        roles: candidates.from_path(code, search.path(only, code), said).roles,
      })
    }
  }

  Heard { sayings, words_read: said.words_before(readings.terms_reached) }
}

fn pick_on(edge: Edge, said: Dictation, described: Map<Size, Pick>) -> Pick? {
  if edge.character is none { return none }
  phrase = try edge.phrase
  described.get(phrase) else :character(said.phrases[phrase].glyphs[0])
}
