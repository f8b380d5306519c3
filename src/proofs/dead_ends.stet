// Removing the dead ends changes nothing that the graph spells.

part of graph

spec fn has_edge(nodes: [Node], from: Int, to: Int) -> Bool {
  0 <= from < nodes.size and any edge in nodes[from].edges { edge.to == to }
}

spec fn looks_live(node: Node, is_live: [Bool]) -> Bool {
  node.is_end or any edge in node.edges { edge.to < is_live.size and is_live[edge.to] }
}

spec fn keeps_live_edges(before: [Node], after: [Node], is_live: [Bool]) -> Bool {
  before.size == after.size == is_live.size and every id, node in before {
    is_live[id] == leads_to_end(before, id)
      and after[id].is_end == node.is_end
      and after[id].rank == node.rank
      and (every edge in after[id].edges {
        node.edges.has(edge) and edge.to < is_live.size and is_live[edge.to]
      })
      and every edge in node.edges {
        if edge.to < is_live.size and is_live[edge.to] { after[id].edges.has(edge) }
      }
  }
}

pub proof fn spelling_leads_to_end(nodes: [Node], id: Int, code: [u8]) {
  require spells(nodes, id, code)
  claim leads_to_end(nodes, id)
}

proof fn end_leads_to_end(nodes: [Node], id: Int) {
  require 0 <= id < nodes.size, nodes[id].is_end
  claim leads_to_end(nodes, id)
}

proof fn source_leads_to_end(nodes: [Node], from: Int, to: Int) {
  require are_ranked(nodes), has_edge(nodes, from, to), leads_to_end(nodes, to)
  claim leads_to_end(nodes, from)

  prove every edge in nodes[from].edges {
    every rest: Code {
      if spells(nodes, edge.to, rest.bytes) { leads_to_end(nodes, from) }
    }
  } by {
    code = if edge.character is some(character) { [character] + rest.bytes } else { rest.bytes }
    spelling_leads_to_end(nodes, from, code)
  }
}

proof fn spelling_node_is_marked(nodes: [Node], is_live: [Bool], id: Int, code: [u8]) {
  require is_live.size == nodes.size, spells(nodes, id, code)
  require every each in 0..nodes.size {
    if looks_live(nodes[each], is_live) { is_live[each] }
  }

  decreases (code.size, rank_of(nodes, id))
  claim 0 <= id < nodes.size and is_live[id]

  prove every edge in nodes[id].edges {
    if spells_along(nodes, id, edge, code) { edge.to < nodes.size and is_live[edge.to] }
  } by {
    spelling_node_is_marked(
      nodes,
      is_live,
      edge.to,
      if edge.character is none { code } else { code[1..] },
    )
  }
}

proof fn dead_ends_spell_nothing(
  before: [Node],
  after: [Node],
  is_live: [Bool],
  id: Int,
  code: [u8],
) {
  require keeps_live_edges(before, after, is_live)
  decreases (code.size, rank_of(before, id))
  claim spells(after, id, code) == spells(before, id, code)

  if id < 0 or id >= before.size { return }
  prove every edge in before[id].edges {
    spells_along(after, id, edge, code) == spells_along(before, id, edge, code)
      and if spells_along(before, id, edge, code) { after[id].edges.has(edge) }
  } by {
    if edge.character is not none and code.size > 0 {
      dead_ends_spell_nothing(before, after, is_live, edge.to, code[1..])
    } else if edge.character is none and rank_of(before, edge.to) < rank_of(before, id) {
      dead_ends_spell_nothing(before, after, is_live, edge.to, code)
    }
  }
}
