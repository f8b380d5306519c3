// Each node of a narrowed graph spells just what its old node spells and its demand allows.

part of narrowing

spec fn Demand.allows(self, other: [Node], code: [u8]) -> Bool {
  match self {
    :anything => true
    :choice_after(count, choices) => has_choice(code, count, choices)
    :spelled_from(ids) => search.spell(other, ids, code)
  }
}

spec fn begins(spelled: u8?, code: [u8]) -> Bool { spelled is none or code.first() == spelled }

spec fn rest_of(spelled: u8?, code: [u8]) -> [u8] {
  if spelled is none or code.is_empty() { code } else { code[1..] }
}

// After an edge, the rest allows nothing that the demand doesn't.
spec fn Demand.covers(self, spelled: u8?, rest: Demand, other: [Node]) -> Bool {
  opaque

  every code: Code {
    if begins(spelled, code.bytes) and rest.allows(other, rest_of(spelled, code.bytes)) {
      @allows(other, code.bytes)
    }
  }
}

// After an edge, one of the rests allows whatever the demand does.
spec fn Demand.goes_on(self, spelled: u8?, rests: [Demand], other: [Node]) -> Bool {
  opaque

  every code: Code {
    if begins(spelled, code.bytes) and @allows(other, code.bytes) {
      any rest in rests { rest.allows(other, rest_of(spelled, code.bytes)) }
    }
  }
}

spec fn States.is_valid(self) -> Bool {
  every state, id in @ids { id < @all.size and @all[id] == state }
}

spec fn extends(later: [State], earlier: [State]) -> Bool {
  later.size >= earlier.size and every id in 0..earlier.size { later[id] == earlier[id] }
}

spec fn is_sound(
  new_edge: Edge,
  edge: Edge,
  demand: Demand,
  states: [State],
  other: [Node],
) -> Bool {
  new_edge.character == edge.character
    and new_edge.to < states.size
    and states[new_edge.to].node == edge.to
    and demand.covers(edge.character, states[new_edge.to].demand, other)
}

spec fn is_followed(
  edges: [Edge],
  edge: Edge,
  demand: Demand,
  states: [State],
  other: [Node],
) -> Bool {
  every code: Code {
    if begins(edge.character, code.bytes) and demand.allows(other, code.bytes) {
      any new_edge in edges {
        new_edge.character == edge.character
          and new_edge.to < states.size
          and states[new_edge.to].node == edge.to
          and states[new_edge.to].demand.allows(other, rest_of(edge.character, code.bytes))
      }
    }
  }
}

spec fn is_narrowed(
  new_node: Node,
  node: Node,
  demand: Demand,
  states: [State],
  other: [Node],
) -> Bool {
  new_node.rank == node.rank
    and new_node.is_end == (node.is_end and demand.allows(other, []))
    and (every new_edge in new_node.edges {
      any edge in node.edges { is_sound(new_edge, edge, demand, states, other) }
    })
    and every edge in node.edges { is_followed(new_node.edges, edge, demand, states, other) }
}

spec fn are_narrowed(nodes: [Node], codes: [Node], states: [State], other: [Node]) -> Bool {
  nodes.size <= states.size and every id, node in nodes {
    states[id].node < codes.size
      and is_narrowed(node, codes[states[id].node], states[id].demand, states, other)
  }
}

proof fn narrowed_is_ranked(nodes: [Node], codes: [Node], states: [State], other: [Node]) {
  require nodes.size == states.size, are_narrowed(nodes, codes, states, other), are_ranked(codes)
  claim are_ranked(nodes)
}

proof fn narrowed_spells(
  nodes: [Node],
  codes: [Node],
  states: [State],
  other: [Node],
  id: Size,
  code: [u8],
) {
  require nodes.size == states.size, id < nodes.size, are_narrowed(nodes, codes, states, other)
  decreases (code.size, rank_of(nodes, id))
  claim spells(nodes, id, code)
    == (spells(codes, states[id].node, code) and states[id].demand.allows(other, code))

  prove every edge in nodes[id].edges {
    if begins(edge.character, code)
        and (edge.character is not none or rank_of(nodes, edge.to) < rank_of(nodes, id)) {
      spells(nodes, edge.to, rest_of(edge.character, code))
        == (spells(codes, states[edge.to].node, rest_of(edge.character, code))
          and states[edge.to].demand.allows(other, rest_of(edge.character, code)))
    }
  } by {
    narrowed_spells(nodes, codes, states, other, edge.to, rest_of(edge.character, code))
  }
}
