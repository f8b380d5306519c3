// Keeps just some of a graph's codes, without listing them.

import ./graph { Edge, Graph, Node, root }
import ./search

// What the rest of a code has to be.
type Demand =
  | anything
  | impossible
  // After this many more characters comes one of the choices.
  | choice_after(Size, List<Char?>)
  // One of these nodes of another graph spells it. They're followed together, so that a code which
  // that graph spells in several ways doesn't multiply the nodes with each repeat.
  | spelled_from(List<Size>)

data State { node: Size, demand: Demand }

// Keeps the codes that have one of the choices at a position. A choice of none is for the codes
// that end just there.
pub fn with_choice(codes: Graph, position: Size, choices: [Char?]) -> Graph {
  narrow(codes, :choice_after(position, choices), codes)
}

// Keeps the codes that another graph spells too.
pub fn also_in(codes: Graph, other: Graph) -> Graph { narrow(codes, :spelled_from([root]), other) }

// Follows the graph and the demand side by side, with a node for each pair that's reached.
fn narrow(codes: Graph, demand: Demand, other: Graph) -> Graph {
  var states: List<State> = [State { node: root, demand }], ids = Map.of_pairs([(states[0], root)])
  var nodes = List<Node>()
  while nodes.size < states.size {
    state = states[nodes.size]
    node = codes.nodes[state.node]
    var edges = List<Edge>()
    for edge in node.edges {
      next = State { node: edge.to, demand: state.demand.after(edge.character, other) }
      to = ids.get_or_insert(next, states.size)
      if to == states.size { states.push(next) }
      edges.push(Edge { ..edge, to })
    }

    nodes.push(Node { edges, is_end: node.is_end and state.demand.can_end(other), rank: node.rank })
  }

  Graph { ..codes, nodes: graph.without_dead_ends(nodes) }
}

fn Demand.can_end(self, other: Graph) -> Bool {
  match self {
    :anything => true
    :impossible => false
    :choice_after(count, choices) => count == 0 and choices.has(none)
    :spelled_from(ids) => search.onward(other, ids).can_end
  }
}

// What's left of the demand after an edge that spells a character, or none.
fn Demand.after(self, spelled: u8?, other: Graph) -> Demand {
  character = spelled else return self
  match self {
    :anything | :impossible => self
    :choice_after(0, choices) => if choices.has(Char(character)) { :anything } else { :impossible }
    :choice_after(count, choices) => :choice_after(count - 1, choices)
    :spelled_from(ids) => {
      next = search.onward(other, ids)
      var targets = (next.targets.get(character) else return :impossible).sorted()
      targets.dedup()
      :spelled_from(targets)
    }
  }
}
