// Keeps just some of a graph's codes, without listing them.

import ./graph { Edge, Graph, Node, root }
import ./search

// What the rest of a code has to be.
type Demand =
  | anything
  // After this many more characters comes one of the choices.
  | choice_after(Size, List<Char?>)
  // One of these nodes of another graph spells it.
  | spelled_from(List<Size>)

data State { node: Size, demand: Demand }

// Keeps the codes that have one of the choices at a position. A choice of none is for the codes
// that end just there.
pub fn with_choice(codes: Graph, position: Size, choices: [Char?]) -> Graph {
  narrow(codes, :choice_after(position, choices), codes)
}

// Keeps the codes that another graph spells too.
pub fn also_in(codes: Graph, other: Graph) -> Graph { narrow(codes, :spelled_from([root]), other) }

// The state of each node that's been reached.
type States { all: List<State> = [], ids: Map<State, Size> = Map() }

fn States.id_of(edit self, state: State) -> Size {
  id = @ids.get_or_insert(state, @all.size)
  if id == @all.size { @all.push(state) }
  id
}

// Follows the graph and the demand side by side, with a node for each pair that's reached.
fn narrow(codes: Graph, demand: Demand, other: Graph) -> Graph {
  var states = States {}, nodes = List<Node>()
  _ = states.id_of(State { node: root, demand })
  while nodes.size < states.all.size {
    // The other graph's nodes are followed in sets, or a code that it spells in several ways would
    // multiply the nodes with each repeat. But there can be exponentially many sets, so they're
    // split up once that would have been cheaper.
    splits = states.all.size > codes.nodes.size * other.nodes.size
    state = copy states.all[nodes.size]
    nodes.push(states.expand(codes.nodes[state.node], state.demand, other, splits))
  }

  Graph { ..codes, nodes: graph.without_dead_ends(nodes) }
}

fn States.expand(edit self, node: Node, demand: Demand, other: Graph, splits: Bool) -> Node {
  var edges = List<Edge>()
  for edge in node.edges {
    for rest in demand.after(edge.character, other, splits) {
      edges.push(Edge { ..edge, to: @id_of(State { node: edge.to, demand: rest }) })
    }
  }

  Node { edges, is_end: node.is_end and demand.can_end(other), rank: node.rank }
}

fn Demand.can_end(self, other: Graph) -> Bool {
  match self {
    :anything => true
    :choice_after(count, choices) => count == 0 and choices.has(none)
    :spelled_from(ids) => search.onward(other, ids).can_end
  }
}

// After an edge that spells a character, or none, the rest of the code has to meet one of these.
fn Demand.after(self, spelled: u8?, other: Graph, splits: Bool) -> List<Demand> {
  character = spelled else return [self]
  match self {
    :anything => [self]
    :choice_after(0, choices) => if choices.has(Char(character)) { [:anything] } else { [] }
    :choice_after(count, choices) => [:choice_after(count - 1, choices)]
    :spelled_from(ids) => {
      next = search.onward(other, ids)
      var targets = (next.targets.get(character) else return []).sorted()
      targets.dedup()
      if splits { targets.map(id => :spelled_from([id])) } else { [:spelled_from(targets)] }
    }
  }
}
