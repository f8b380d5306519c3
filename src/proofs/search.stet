// The search finds each of a graph's codes once, and nothing else.

part of search

pub spec fn spell(nodes: [Node], ids: [Size], code: [u8]) -> Bool {
  any id in ids { spells(nodes, id, code) }
}

// The nodes spell the empty code if it can end, and a longer one if the targets of its first
// character spell the rest.
pub spec fn Onward.follows(self, nodes: [Node], from: [Size]) -> Bool {
  (every code: Code {
    spell(nodes, from, code.bytes) == @accepts(nodes, code.bytes)
  })
    and every _, ids in @targets {
      ids.size > 0 and every id in ids { leads_to_end(nodes, id) }
    }
}

spec fn Onward.accepts(self, nodes: [Node], code: [u8]) -> Bool {
  first = code.first() else return @can_end
  @targets.get(first) is some(ids) and spell(nodes, ids, code[1..])
}

spec fn Onward.has_target(self, character: u8, id: Size) -> Bool {
  @targets.get(character) is some(ids) and ids.has(id)
}

spec fn Onward.includes(self, other: Onward) -> Bool {
  (@can_end or not other.can_end) and every character: u8, id: Size {
    if other.has_target(character, id) { @has_target(character, id) }
  }
}

// Whatever one node spells, one of the others does.
spec fn is_within(nodes: [Node], id: Int, from: [Size]) -> Bool {
  every code: Code {
    if spells(nodes, id, code.bytes) { spell(nodes, from, code.bytes) }
  }
}

spec fn is_next(nodes: [Node], from: [Size], character: u8, id: Int) -> Bool {
  opaque

  leads_to_end(nodes, id) and every code: Code {
    if code.bytes.first() == character and spells(nodes, id, code.bytes[1..]) {
      spell(nodes, from, code.bytes)
    }
  }
}

spec fn Onward.is_sound(self, nodes: [Node], from: [Size]) -> Bool {
  (if @can_end { spell(nodes, from, []) }) and every character, ids in @targets {
    ids.size > 0 and every id in ids { is_next(nodes, from, character, id) }
  }
}

spec fn Onward.has_taken(self, nodes: [Node], id: Size, seen: Set<Size>, waiting: [Size]) -> Bool {
  id < nodes.size and (@can_end or not nodes[id].is_end) and every edge in nodes[id].edges {
    if edge.character is some(character) {
      @has_target(character, edge.to)
    } else {
      seen.has(edge.to) or waiting.has(edge.to)
    }
  }
}

proof fn closed_search_follows(nodes: [Node], from: [Size], found: Onward, seen: Set<Size>) {
  require found.is_sound(nodes, from), every id in from { seen.has(id) }
  require every id in seen { found.has_taken(nodes, id, seen, []) }
  claim found.follows(nodes, from)

  prove every id in from {
    every code: Code {
      if spells(nodes, id, code.bytes) { found.accepts(nodes, code.bytes) }
    }
  } by {
    closed_search_accepts(nodes, found, seen, id, code.bytes)
  }
}

proof fn closed_search_accepts(
  nodes: [Node],
  found: Onward,
  seen: Set<Size>,
  id: Size,
  code: [u8],
) {
  require every each in seen { found.has_taken(nodes, each, seen, []) }
  require seen.has(id), spells(nodes, id, code)
  decreases rank_of(nodes, id)
  claim found.accepts(nodes, code)

  prove every edge in nodes[id].edges {
    if edge.character is none
        and rank_of(nodes, edge.to) < rank_of(nodes, id)
        and spells(nodes, edge.to, code) {
      found.accepts(nodes, code)
    }
  } by {
    closed_search_accepts(nodes, found, seen, edge.to, code)
  }
}

// Its nodes spell the rest of each code that starts with it, and nothing else.
spec fn Prefix.is_right(self, nodes: [Node]) -> Bool {
  opaque

  every code: Code {
    if @text.is_prefix_of(code.bytes) {
      spells(nodes, root, code.bytes) == spell(nodes, @nodes, code.bytes[@text.size..])
    }
  }
}

// Apart from its last character, it's the start of the code that's been spelled so far.
spec fn Prefix.continues(self, code: [u8]) -> Bool {
  @size == @text.size
    and @last == @text.last()
    and if @size == 0 {
      code.is_empty()
    } else {
      @size - 1 <= code.size and every at in 0..@size - 1 { @text[at] == code[at] }
    }
}

spec fn Prefix.is_child_of(self, parent: Prefix, next: Onward) -> Bool {
  @last is some(last)
    and @size == parent.size + 1
    and @text == parent.text + [last]
    and next.targets.get(last) is some(ids)
    and ids == @nodes
}

// No prefix that's waiting starts another, or a code that's been found.
spec fn are_apart(waiting: [Prefix], found: [Text]) -> Bool {
  every i, prefix in waiting {
    (every code in found { not prefix.text.is_prefix_of(code.bytes) })
      and every j, other in waiting { i == j or not prefix.text.is_prefix_of(other.text) }
  }
}

spec fn is_covered(code: [u8], waiting: [Prefix], found: [Text]) -> Bool {
  (any each in found { each.bytes == code })
    or any prefix in waiting { prefix.text.is_prefix_of(code) }
}

proof fn prefix_ends(nodes: [Node], prefix: Prefix, next: Onward) {
  require prefix.is_right(nodes), next.follows(nodes, prefix.nodes)
  claim next.can_end == spells(nodes, root, prefix.text)
}

proof fn longer_prefix_is_right(nodes: [Node], prefix: Prefix, next: Onward, child: Prefix) {
  require prefix.is_right(nodes), next.follows(nodes, prefix.nodes), child.is_child_of(prefix, next)
  claim child.is_right(nodes)
}

proof fn longer_code_has_target(nodes: [Node], prefix: Prefix, next: Onward, code: [u8]) {
  require prefix.is_right(nodes), next.follows(nodes, prefix.nodes), prefix.text.is_prefix_of(code)
  require code.size > prefix.text.size, spells(nodes, root, code)
  claim next.targets.has(code[prefix.text.size])
    and (prefix.text + [code[prefix.text.size]]).is_prefix_of(code)
}

proof fn still_apart(
  before: [Prefix],
  found_before: [Text],
  prefix: Prefix,
  waiting: [Prefix],
  found: [Text],
) {
  require are_apart(before, found_before)
  require every other in before {
    not other.text.is_prefix_of(prefix.text) and not prefix.text.is_prefix_of(other.text)
  }

  require every code in found_before { not prefix.text.is_prefix_of(code.bytes) }
  require every code in found { found_before.has(code) or code.bytes == prefix.text }
  require waiting.size >= before.size,
    every i in 0..before.size { waiting[i].text == before[i].text }
  require every i in before.size..waiting.size {
    waiting[i].last is some(last)
      and waiting[i].text == prefix.text + [last]
      and every j in before.size..i { waiting[j].last != waiting[i].last }
  }

  claim are_apart(waiting, found)
}
