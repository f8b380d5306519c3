// Following all the paths a character at a time gives exactly what the codes have at each position.

part of search

spec fn differ_at(nodes: [Node], position: Int) -> Bool {
  vary_at(position, code => spells(nodes, root, code))
}

spec fn is_column(nodes: [Node], column: Difference) -> Bool {
  is_column_for(column, code => spells(nodes, root, code))
}

spec fn has_shorter(nodes: [Node], size: Int) -> Bool {
  any code: Code { spells(nodes, root, code.bytes) and code.bytes.size < size }
}

// Whether some code has just this from a position on.
spec fn has_ending(nodes: [Node], position: Int, ending: [u8]) -> Bool {
  any code: Code {
    spells(nodes, root, code.bytes)
      and 0 <= position <= code.bytes.size
      and code.bytes[position..] == ending
  }
}

// The nodes spell just what the codes have from a position on.
spec fn are_at(nodes: [Node], ids: [Size], position: Int) -> Bool {
  every ending: Code {
    spell(nodes, ids, ending.bytes) == has_ending(nodes, position, ending.bytes)
  }
}

spec fn Onward.has_choices(self, choices: [Char]) -> Bool {
  (every character, _ in @targets { choices.has(Char(character)) })
    and (every choice in choices {
      any character, _ in @targets { Char(character) == choice }
    })
    and every i in 1..choices.size { choices[i - 1] < choices[i] }
}

spec fn Onward.has_targets(self, all: [Size]) -> Bool {
  every id: Size {
    all.has(id) == any _, ids in @targets { ids.has(id) }
  }
}

proof fn ending_is_spelled(nodes: [Node], ids: [Size], position: Int, ending: [u8]) {
  require are_at(nodes, ids, position)
  claim spell(nodes, ids, ending) == has_ending(nodes, position, ending)
}

proof fn ending_is_accepted(nodes: [Node], ids: [Size], next: Onward, position: Int, ending: [u8]) {
  require are_at(nodes, ids, position), next.follows(nodes, ids)
  claim next.accepts(nodes, ending) == has_ending(nodes, position, ending)
}

// Each character that may come next is part of a whole code, since there are no dead ends.
proof fn choice_is_in_a_code(
  nodes: [Node],
  ids: [Size],
  next: Onward,
  position: Size,
  character: u8,
) {
  require are_at(nodes, ids, position), next.follows(nodes, ids), next.targets.has(character)
  claim any code: Code {
    spells(nodes, root, code.bytes) and code.bytes.get(position) == character
  }

  target = next.targets[character][0]
  prove every rest: Code {
    if spells(nodes, target, rest.bytes) {
      any code: Code {
        spells(nodes, root, code.bytes) and code.bytes.get(position) == character
      }
    }
  } by {
    ending = [character] + rest.bytes
    ending_is_accepted(nodes, ids, next, position, ending)
  }
}

proof fn column_is_exact(nodes: [Node], ids: [Size], next: Onward, column: Difference) {
  require are_at(nodes, ids, column.position),
    next.follows(nodes, ids),
    next.has_choices(column.choices)
  require column.can_be_absent == (has_shorter(nodes, column.position) or next.can_end)
  claim column.can_be_absent == has_shorter(nodes, column.position + 1)
  claim is_column(nodes, column)
  claim column.has_choice() == differ_at(nodes, column.position)

  at = column.position
  prove every code: Code {
    if spells(nodes, root, code.bytes) and at <= code.bytes.size {
      next.accepts(nodes, code.bytes[at..])
    }
  }

  prove every character, _ in next.targets {
    any code: Code {
      spells(nodes, root, code.bytes) and code.bytes.get(at) == character
    }
  } by {
    choice_is_in_a_code(nodes, ids, next, at, character)
  }

  exact_column_shows_difference(nodes, column)
}

proof fn exact_column_shows_difference(nodes: [Node], column: Difference) {
  require is_column(nodes, column)
  claim column.has_choice() == differ_at(nodes, column.position)
}

proof fn targets_are_next(
  nodes: [Node],
  ids: [Size],
  next: Onward,
  targets: [Size],
  position: Size,
) {
  require are_at(nodes, ids, position), next.follows(nodes, ids), next.has_targets(targets)
  claim are_at(nodes, targets, position + 1)

  prove every character, each in next.targets {
    every rest: Code {
      if spell(nodes, each, rest.bytes) { has_ending(nodes, position + 1, rest.bytes) }
    }
  } by {
    ending = [character] + rest.bytes
    ending_is_accepted(nodes, ids, next, position, ending)
  }

  prove every code: Code {
    if spells(nodes, root, code.bytes) and position < code.bytes.size {
      spell(nodes, targets, code.bytes[position + 1..])
    }
  } by {
    ending_is_accepted(nodes, ids, next, position, code.bytes[position..])
  }
}

proof fn no_code_is_longer(nodes: [Node], position: Size) {
  require are_at(nodes, [], position)
  claim every code: Code {
    if spells(nodes, root, code.bytes) { code.bytes.size < position }
  } by {
    if position <= code.bytes.size {
      ending_is_spelled(nodes, [], position, code.bytes[position..])
    }
  }
}
