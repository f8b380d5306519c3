// The positions at which several codes differ.

// Positions count from 0 at the start of the code. `choices` has the characters that the codes have
// there, each once and in ASCII order. `can_be_absent` says that some code ends before it.
pub data Difference { position: Size, choices: List<Char>, can_be_absent: Bool }

pub fn between(codes: [Text]) -> List<Difference> {
  var found = List<Difference>()
  longest = codes.map(code => code.size).max() else 0
  for position in 0..longest {
    column = column_at(codes, position)
    if column.has_choice() { found.push(column) }
  }

  found
}

internal fn Difference.has_choice(self) -> Bool {
  @choices.size > 1 or (@choices.size == 1 and @can_be_absent)
}

fn column_at(codes: [Text], position: Size) -> Difference {
  var choices = List<Char>(), can_be_absent = false
  for code in codes {
    if position < code.size {
      choices.push_unique(Char(code[position]))
    } else {
      can_be_absent = true
    }
  }

  Difference { position, choices: choices.sorted(), can_be_absent }
}
