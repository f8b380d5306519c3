// The positions at which several codes differ.

import ./meaning { Code }

// Positions count from 0 at the start of the code. `choices` has the characters that the codes have
// there, each once and in ASCII order. `can_be_absent` says that some code ends before it.
pub data Difference { position: Size, choices: List<Char>, can_be_absent: Bool }

// Every position at which two of the codes differ is reported, once and in order, and no other is.
pub spec fn are_exact(found: [Difference], codes: [Text]) -> Bool {
  (every difference in found {
    differ_at(codes, difference.position) and is_column(difference, codes)
  })
    and (every position: Size {
      if differ_at(codes, position) { found.any(each => each.position == position) }
    })
    and every i in 1..found.size { found[i - 1].position < found[i].position }
}

spec fn differ_at(codes: [Text], position: Int) -> Bool {
  any a in codes {
    any b in codes { a.get(position) != b.get(position) }
  }
}

// Whether it says just what the codes have at its position.
spec fn is_column(column: Difference, codes: [Text]) -> Bool {
  at = column.position
  (every code in codes {
    if at < code.size { column.choices.has(Char(code[at])) }
  })
    and (every choice in column.choices {
      any code in codes { at < code.size and Char(code[at]) == choice }
    })
    and is_ascending(column.choices)
    and column.can_be_absent == any code in codes { at >= code.size }
}

spec fn is_ascending(choices: [Char]) -> Bool {
  every i in 1..choices.size { choices[i - 1] < choices[i] }
}

// Like `are_exact`, for codes that may be too many for any list.
pub spec fn are_exact_for(found: [Difference], is_code: fn([u8]) -> Bool) -> Bool {
  (every difference in found {
    vary_at(difference.position, is_code) and is_column_for(difference, is_code)
  })
    and (every position: Size {
      if vary_at(position, is_code) { found.any(each => each.position == position) }
    })
    and every i in 1..found.size { found[i - 1].position < found[i].position }
}

internal spec fn vary_at(position: Int, is_code: fn([u8]) -> Bool) -> Bool {
  any a: Code, b: Code {
    is_code(a.bytes) and is_code(b.bytes) and a.bytes.get(position) != b.bytes.get(position)
  }
}

internal spec fn is_column_for(column: Difference, is_code: fn([u8]) -> Bool) -> Bool {
  at = column.position
  (every code: Code {
    if is_code(code.bytes) and at < code.bytes.size { column.choices.has(Char(code.bytes[at])) }
  })
    and (every choice in column.choices {
      any code: Code {
        is_code(code.bytes) and at < code.bytes.size and Char(code.bytes[at]) == choice
      }
    })
    and is_ascending(column.choices)
    and column.can_be_absent == any code: Code { is_code(code.bytes) and at >= code.bytes.size }
}

pub fn between(codes: [Text]) -> List<Difference> {
  claim are_exact(result, codes)

  var found = List<Difference>()
  longest = codes.map(code => code.size).max() else 0
  for position in 0..longest {
    invariant every difference in found {
      difference.position < position
        and differ_at(codes, difference.position)
        and is_column(difference, codes)
    }

    invariant every done in 0..position {
      if differ_at(codes, done) { found.any(each => each.position == done) }
    }

    column = column_at(codes, position)
    if column.has_choice() { found.push(column) }
  }

  found
}

internal fn Difference.has_choice(self) -> Bool {
  @choices.size > 1 or (@choices.size == 1 and @can_be_absent)
}

fn column_at(codes: [Text], position: Size) -> Difference {
  claim result.position == position and is_column(result, codes)
  claim result.has_choice() == differ_at(codes, position)

  var choices = List<Char>(), can_be_absent = false
  for done, code in codes {
    invariant every i in 0..choices.size {
      every j in 0..i { choices[j] != choices[i] }
    }

    invariant every each in codes[..done] {
      if position < each.size { choices.has(Char(each[position])) }
    }

    invariant every choice in choices {
      any each in codes { position < each.size and Char(each[position]) == choice }
    }

    if position < code.size {
      choices.push_unique(Char(code[position]))
    } else {
      can_be_absent = true
    }
  }

  Difference { position, choices: choices.sorted(), can_be_absent }
}
