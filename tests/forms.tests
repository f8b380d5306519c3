// Shapes that tests can generate, and a slow model of what fits them.

import spelled { Shape }

pub table Class | pattern: Str {
  letters       | `[A-Z]`
  digits        | `\d`
  either        | `[A-Z0-9]`
  dash          | `-`
  not_lower     | `[^a-z]`
  lower         | `[a-z]`
  mixed         | `[a-hI-Z.]`
  anything      | `.`
}

pub table Class.has(self, c: u8) -> Bool {
  :letters or :either     | 'A'..='Z'                     => true
  :digits or :either      | '0'..='9'                     => true
  :dash                   | '-'                           => true
  :not_lower              | 'a'..='z'                     => false
  :lower                  | 'a'..='z'                     => true
  :mixed                  | 'a'..='h' or 'I'..='Z' or '.' => true
  :not_lower or :anything | ' '..='~'                     => true
  _                       | _                             => false
}

pub type Few = Int where 0 <= it <= 3

// It has no upper limit if `extra` is none.
pub data Part { set: Class, least: Few, extra: Few? }
pub type Form = List<Part> where it.size <= 3

pub fn any_number_of(set: Class) -> Part { Part { set, least: 0, extra: none } }

pub fn shape_of(forms: [List<Part>], whole_words: Bool) -> Shape {
  Shape.new(forms.map(form => pattern_of(form)).join("|"), whole_words)
}

fn pattern_of(form: [Part]) -> Text {
  form
    .map(part => {
      most = if part.extra is some(extra) { "{part.least + extra}" } else { "" }
      "{part.set.pattern}\{{part.least},{most}}"
    })
    .join("")
}

pub fn matches(form: [Part], code: [u8]) -> Bool {
  part = form.first() else return code.is_empty()
  any size in part.least..code.size + 1 {
    size <= part.least + (part.extra else code.size)
      and code[..size].all(c => part.set.has(c))
      and matches(form[1..], code[size..])
  }
}

pub const unsaid: u8 = '\t'

// The codes of a form that some characters may be. A small letter is one whose case wasn't said, so
// it's a capital in a part that doesn't allow it. Any of a fixed mark's dashes may be left out, and
// those that are come back as `unsaid`.
pub fn codes_heard(form: [Part], said: [u8]) -> List<List<u8>> {
  part = form.first() else return if said.is_empty() { [[]] } else { [] }
  var found = List<List<u8>>()
  fewest = if part.set == :dash and part.extra == 0 { 0 } else { part.least }
  for size in fewest..=min(said.size, part.least + (part.extra else said.size)) {
    var start = said[..size].map(c => if part.set.has(c) { c } else { c.upper_ascii() })
    if not start.all(c => part.set.has(c)) { break }
    start.grow_to(part.least, unsaid)
    for rest in codes_heard(form[1..], said[size..]) { found.push_unique(start + rest) }
  }

  found
}
