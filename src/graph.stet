// Follows the phrases and the shape side by side. The result is a graph without cycles, whose paths
// from the root to an end are the ways to read the transcript that fit the shape. It stays small
// even when there are far too many paths to list.

import ./phrases { Phrase }
import ./shape { Place, Shape }

pub const root: Size = 0

// An edge is part of a phrase. It spells one character of it, or none.
pub data Edge { to: Size, phrase: Size?, character: u8? }
pub data Node { edges: List<Edge> = [], is_end: Bool = false }

pub data Graph {
  // Every edge leads on to an end.
  nodes: List<Node>,
  // The most terms that could be read before the shape or the phrases gave out.
  terms_reached: Size,
}

// How far a path has got through the transcript.
type Spot = before_term(Size) | in_phrase(Size, Size)
data State { spot: Spot, place: Place }

// `waiting` has the nodes whose edges are still to be added.
type Builder { nodes: List<Node>, ids: Map<State, Size>, waiting: List<(Size, State)> }

pub fn build(phrases: [Phrase], term_count: Size, shape: Shape) -> Graph {
  var starting_at = List.filled(term_count + 1, List<Size>())
  for index, phrase in phrases { starting_at[phrase.from].push(index) }

  var builder = Builder { nodes: [Node {}], ids: Map(), waiting: [] }, terms_reached: Size = 0
  for place in shape.starts() {
    builder.link(root, State { spot: :before_term(0), place }, none, none)
  }

  while builder.waiting.pop() is some((id, state)) {
    match state.spot {
      :before_term(term) => {
        terms_reached = max(terms_reached, term)
        builder.nodes[id].is_end = term == term_count and shape.can_end_at(state.place)
        for index in starting_at[term] {
          builder.follow(id, index, phrases[index], 0, shape, state.place)
        }
      }
      :in_phrase(index, done) => builder.follow(id, index, phrases[index], done, shape, state.place)
    }
  }

  Graph { nodes: without_dead_ends(take builder.nodes), terms_reached }
}

// Adds the edges that carry on with a phrase, of which `done` glyphs have been spelled.
fn Builder.follow(
  edit self,
  from: Size,
  index: Size,
  phrase: Phrase,
  done: Size,
  shape: Shape,
  place: Place,
) {
  if phrase.glyphs.is_empty() {
    @link(from, State { spot: :before_term(phrase.to), place }, index, none)
    return
  }

  left = phrase.glyphs.size - done - 1
  for step in shape.steps(place) {
    character = phrase.glyphs[done].within(step.allowed) else continue
    if left > 0 {
      @link(from, State { spot: :in_phrase(index, done + 1), place: step.to }, index, character)
    }

    if left <= phrase.spare {
      @link(from, State { spot: :before_term(phrase.to), place: step.to }, index, character)
    }
  }
}

fn Builder.link(edit self, from: Size, state: State, phrase: Size?, character: u8?) {
  to = @ids.get_or_insert(state, @nodes.size)
  if to == @nodes.size {
    @nodes.push(Node {})
    @waiting.push((to, state))
  }

  @nodes[from].edges.push(Edge { to, phrase, character })
}

fn without_dead_ends(take nodes: List<Node>) -> List<Node> {
  var sources = List.filled(nodes.size, List<Size>()), waiting = List<Size>()
  for id, node in nodes {
    for edge in node.edges { sources[edge.to].push(id) }
    if node.is_end { waiting.push(id) }
  }

  var is_live = List.filled(nodes.size, false)
  while waiting.pop() is some(id) {
    if not is_live[id] {
      is_live[id] = true
      waiting.extend(sources[id])
    }
  }

  for edit node in nodes { node.edges.retain(edge => is_live[edge.to]) }
  nodes
}

pub fn Graph.has_path(self) -> Bool { not @nodes[root].edges.is_empty() }
