// Keeps just some of a graph's codes, without listing them.

part proofs/narrowing

import ./graph { Edge, Graph, Node, are_ranked, is_trim, rank_of, root, spells }
import ./meaning { Code }
import ./search

// What the rest of a code has to be.
type Demand =
  | anything
  // After this many more characters comes one of the choices.
  | choice_after(Size, List<Char?>)
  // One of these nodes of another graph spells it.
  | spelled_from(List<Size>)

data State { node: Size, demand: Demand }

// Whether a code has one of the choices at a position. A choice of none is for ending just there.
pub spec fn has_choice(code: [u8], position: Int, choices: [Char?]) -> Bool {
  if 0 <= position < code.size {
    choices.has(Char(code[position]))
  } else {
    position == code.size and choices.has(none)
  }
}

pub fn with_choice(codes: Graph, position: Size, choices: [Char?]) -> Graph {
  proved require is_trim(codes.nodes)
  claim is_trim(result.nodes)
  claim every code: Code {
    spells(result.nodes, root, code.bytes)
      == (spells(codes.nodes, root, code.bytes) and has_choice(code.bytes, position, choices))
  }

  narrow(codes, :choice_after(position, choices), codes)
}

pub fn also_in(codes: Graph, other: Graph) -> Graph {
  proved require is_trim(codes.nodes) and is_trim(other.nodes)
  claim is_trim(result.nodes)
  claim every code: Code {
    spells(result.nodes, root, code.bytes)
      == (spells(codes.nodes, root, code.bytes) and spells(other.nodes, root, code.bytes))
  }

  narrow(codes, :spelled_from([root]), other)
}

// The state of each node that's been reached.
type States { all: List<State> = [], ids: Map<State, Size> = Map() }

fn States.id_of(edit self, state: State) -> Size {
  proved require @is_valid()
  claim @is_valid() and extends(@all, old @all) and result < @all.size and @all[result] == state
  claim if (old @all).is_empty() { result == 0 }

  id = @ids.get_or_insert(state, @all.size)
  if id == @all.size { @all.push(state) }
  id
}

// Follows the graph and the demand side by side, with a node for each pair that's reached.
fn narrow(codes: Graph, demand: Demand, other: Graph) -> Graph {
  proved require is_trim(codes.nodes) and is_trim(other.nodes)
  claim is_trim(result.nodes)
  claim every code: Code {
    spells(result.nodes, root, code.bytes)
      == (spells(codes.nodes, root, code.bytes) and demand.allows(other.nodes, code.bytes))
  }

  var states = States {}, nodes = List<Node>()
  _ = states.id_of(State { node: root, demand })
  while nodes.size < states.all.size {
    // The nodes so far are right, and the states after them are still to be expanded.
    invariant are_narrowed(nodes, codes.nodes, states.all, other.nodes)

    // The other graph's nodes are followed in sets, or a code that it spells in several ways would
    // multiply the nodes with each repeat. But there can be exponentially many sets, so they're
    // split up once that would have been cheaper.
    splits = states.all.size > codes.nodes.size * other.nodes.size
    state = copy states.all[nodes.size]
    nodes.push(states.expand(codes.nodes[state.node], state.demand, other, splits))
  }

  proof narrowed_is_ranked(nodes, codes.nodes, states.all, other.nodes)
  prove every code: Code {
    spells(nodes, root, code.bytes)
      == (spells(codes.nodes, root, code.bytes) and demand.allows(other.nodes, code.bytes))
  } by {
    narrowed_spells(nodes, codes.nodes, states.all, other.nodes, root, code.bytes)
  }

  Graph { ..codes, nodes: graph.without_dead_ends(nodes) }
}

fn States.expand(edit self, node: Node, demand: Demand, other: Graph, splits: Bool) -> Node {
  proved require @is_valid() and is_trim(other.nodes)
  claim @is_valid() and extends(@all, old @all)
  claim is_narrowed(result, node, demand, @all, other.nodes)

  var edges = List<Edge>()
  for edge in node.edges { edges.extend(@follow(edge, demand, other, splits)) }

  Node { edges, is_end: node.is_end and demand.can_end(other), rank: node.rank }
}

fn States.follow(edit self, edge: Edge, demand: Demand, other: Graph, splits: Bool) -> List<Edge> {
  proved require @is_valid() and is_trim(other.nodes)
  claim @is_valid() and extends(@all, old @all)
  claim every new_edge in result { is_sound(new_edge, edge, demand, @all, other.nodes) }
  claim is_followed(result, edge, demand, @all, other.nodes)

  rests = demand.after(edge.character, other, splits)
  var edges = List<Edge>()
  for done, rest in rests {
    invariant @is_valid() and extends(@all, old @all) and edges.size == done
    invariant every at, new_edge in edges {
      new_edge.character == edge.character
        and new_edge.to < @all.size
        and @all[new_edge.to].node == edge.to
        and @all[new_edge.to].demand == rests[at]
    }

    edges.push(Edge { ..edge, to: @id_of(State { node: edge.to, demand: rest }) })
  }

  edges
}

fn Demand.can_end(self, other: Graph) -> Bool {
  proved require is_trim(other.nodes)
  claim result == @allows(other.nodes, [])

  match self {
    :anything => true
    :choice_after(count, choices) => count == 0 and choices.has(none)
    :spelled_from(ids) => search.onward(other, ids).can_end
  }
}

// After an edge that spells a character, or none, the rest of the code has to meet one of these.
fn Demand.after(self, spelled: u8?, other: Graph, splits: Bool) -> List<Demand> {
  proved require is_trim(other.nodes)
  claim every rest in result { @covers(spelled, rest, other.nodes) }
  claim @goes_on(spelled, result, other.nodes)

  character = spelled else return [self]
  match self {
    :anything => [self]
    :choice_after(0, choices) => if choices.has(Char(character)) { [:anything] } else { [] }
    :choice_after(count, choices) => [:choice_after(count - 1, choices)]
    :spelled_from(ids) => {
      next = search.onward(other, ids)
      var targets = (next.targets.get(character) else return []).sorted()
      targets.dedup()
      if not splits { return [:spelled_from(targets)] }
      singles = targets.map(id => Demand.spelled_from([id]))
      prove every at, id in targets {
        every code: Code {
          singles[at].allows(other.nodes, code.bytes) == spells(other.nodes, id, code.bytes)
        }
      }

      prove every code: Code {
        if search.spell(other.nodes, targets, code.bytes) {
          any each in singles { each.allows(other.nodes, code.bytes) }
        }
      }

      singles
    }
  }
}
