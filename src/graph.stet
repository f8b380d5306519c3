// Follows the phrases and the shape side by side. The result is a graph without cycles, whose paths
// from the root to an end are the ways to read the transcript that fit the shape. It stays small
// even when there are far too many paths to list.

part proofs/graph, proofs/dead_ends

import ./dictation { Dictation }
import ./meaning { Code, Puzzle, Spelling, gives }
import ./phrases { Glyph, Phrase }
import ./shape {
  Point, Shape, filled_mark_is_heard, heard_code_has_start, heard_code_has_step, step_is_heard,
}

pub const root: Size = 0

// An edge is part of a phrase, and spells one character of it or none. One that has a character and
// no phrase fills in a fixed mark.
pub data Edge { to: Size, phrase: Size?, character: u8? }

pub data Node {
  edges: List<Edge> = [],
  is_end: Bool = false,
  // An edge that spells nothing leads to a lower rank, so such edges make no cycle.
  rank: ProofOnly<Int>,
}

// Whether some path from a node to an end spells the code.
pub spec fn spells(nodes: [Node], id: Int, code: [u8]) -> Bool {
  decreases (code.size, rank_of(nodes, id))

  node = nodes.get(id) else return false
  (node.is_end and code.is_empty()) or any edge in node.edges {
    match edge.character {
      some(character) => code.first() == character and spells(nodes, edge.to, code[1..])
      none => rank_of(nodes, edge.to) < rank_of(nodes, id) and spells(nodes, edge.to, code)
    }
  }
}

pub spec fn rank_of(nodes: [Node], id: Int) -> Int {
  if 0 <= id < nodes.size { max(nodes[id].rank, 0) } else { 0 }
}

pub spec fn are_ranked(nodes: [Node]) -> Bool {
  every id, node in nodes {
    every edge in node.edges {
      edge.character is not none or rank_of(nodes, edge.to) < rank_of(nodes, id)
    }
  }
}

pub spec fn leads_to_end(nodes: [Node], id: Int) -> Bool {
  any code: Code { spells(nodes, id, code.bytes) }
}

// Every edge leads on to an end, and the root isn't one.
pub spec fn is_trim(nodes: [Node]) -> Bool {
  nodes.size > 0 and not nodes[root].is_end and are_ranked(nodes) and every node in nodes {
    every edge in node.edges { leads_to_end(nodes, edge.to) }
  }
}

pub data Graph {
  nodes: List<Node>,
  // The most terms that could be read before the shape or the phrases gave out.
  terms_reached: Size,
}

// How far a path has got through the transcript.
type Spot = before_term(Size) | in_phrase(Size, Size)
data State { spot: Spot, point: Point }

// `waiting` has the nodes whose edges are still to be added.
type Builder {
  nodes: List<Node>,
  ids: Map<State, Size>,
  waiting: List<(Size, State)>,
  // The state of each node. The root has none, so the first is a placeholder.
  states: ProofOnly<List<State>>,
  term_count: ProofOnly<Size>,
}

// Builds the graph of a transcript. Any further phrases that this takes are added to `said`, since
// the edges refer to them.
pub fn fit(edit said: Dictation, shape: Shape) -> Graph {
  spec puzzle = meaning.puzzle_of(old said, shape)
  claim is_trim(result.nodes) and said.words == (old said).words
  claim every code: Code {
    spells(result.nodes, root, code.bytes) == puzzle.can_mean(code.bytes)
  }

  likely = build(said.phrases, said.terms.size, shape)
  falls_back = not likely.has_path() and not said.unlikely.is_empty()
  if not falls_back and said.plausible.is_empty() { return likely }
  said.phrases.extend(said.plausible)
  if falls_back { said.phrases.extend(said.unlikely) }
  build(said.phrases, said.terms.size, shape)
}

pub fn build(phrases: [Phrase], term_count: Size, shape: Shape) -> Graph {
  spec puzzle = Puzzle { phrases, term_count, shape }
  require every phrase in phrases { phrase.from < phrase.to <= term_count }
  claim is_trim(result.nodes)
  claim every code: Code {
    spells(result.nodes, root, code.bytes) == puzzle.can_mean(code.bytes)
  }

  var graph = explore(phrases, term_count, shape)
  graph.nodes = without_dead_ends(take graph.nodes)
  graph
}

// Makes a node for each state that can be reached, whether or not it leads on to an end.
fn explore(phrases: [Phrase], term_count: Size, shape: Shape) -> Graph {
  spec puzzle = Puzzle { phrases, term_count, shape }
  proved require every phrase in phrases { phrase.from < phrase.to <= term_count }
  claim result.nodes.size > 0 and not result.nodes[root].is_end and are_ranked(result.nodes)
  claim every code: Code {
    spells(result.nodes, root, code.bytes) == puzzle.can_mean(code.bytes)
  }

  starting_at = index_by_start(phrases, term_count)
  var builder = Builder.new(term_count, shape), terms_reached: Size = 0
  while builder.waiting.pop() is some((id, state)) {
    invariant builder.is_valid()
      and builder.term_count == term_count
      and builder.is_right_so_far(puzzle)

    if state.spot is :before_term(term) { terms_reached = max(terms_reached, term) }
    builder.expand(id, state, phrases, starting_at, shape)
  }

  proof mirror_is_ranked(builder, puzzle)
  prove every code: Code {
    spells(builder.nodes, root, code.bytes) == puzzle.can_mean(code.bytes)
  } by {
    mirror_spells_what_is_meant(builder, puzzle, code.bytes)
  }

  Graph { nodes: take builder.nodes, terms_reached }
}

// For each term, the indexes of the phrases that start there.
fn index_by_start(phrases: [Phrase], term_count: Size) -> List<List<Size>> {
  claim result.size == term_count + 1 and is_index_of(result, phrases)

  var starting_at = List.filled(term_count + 1, List<Size>())
  for index, phrase in phrases { starting_at[phrase.from].push(index) }

  starting_at
}

fn Builder.new(term_count: Size, shape: Shape) -> Builder {
  claim result.is_valid() and result.term_count == term_count
  claim every id in 0..result.nodes.size {
    not result.nodes[id].is_end and (id == root or result.is_waiting(id))
  }

  claim every arc: Arc {
    result.has_arc(arc) == (arc.from == root and is_start(shape, arc))
  }

  var builder = Builder {
    nodes: [Node { rank: proof_only(term_count + 1) }],
    ids: Map(),
    waiting: [],
    states: proof_only(
      [State { spot: :before_term(0), point: Point { form: 0, run: 0, count: 0 } }]
    ),
    term_count: proof_only(term_count),
  }

  for done, point in shape.starts() {
    invariant every arc: Arc {
      builder.has_arc(arc)
        == (arc.from == root and is_start(shape, arc) and arc.to.point.form < done)
    }

    builder.link(root, State { spot: :before_term(0), point }, none, none)
  }

  builder
}

// Adds all the edges of a node, and says whether it's an end.
fn Builder.expand(
  edit self,
  id: Size,
  state: State,
  phrases: [Phrase],
  starting_at: [List<Size>],
  shape: Shape,
) {
  spec puzzle = Puzzle { phrases, term_count: starting_at.size - 1, shape }
  proved require @is_valid() and 0 < id < @nodes.size and @states[id] == state
  proved require starting_at.size == @term_count + 1 and is_index_of(starting_at, phrases)
  proved require if @nodes[id].is_end { is_final(puzzle, state) }
  claim @is_valid() and @extends(old self, id) and @nodes[id].is_end == is_final(puzzle, state)
  claim every arc: Arc {
    @has_arc(arc) == ((old self).has_arc(arc) or (arc.from == id and is_move(puzzle, state, arc)))
  }

  match state.spot {
    :before_term(term) => {
      @nodes[id].is_end = term == starting_at.size - 1 and shape.can_end_at(state.point)
      for done, index in starting_at[term] {
        invariant every arc: Arc {
          @has_arc(arc)
            == ((old self).has_arc(arc)
              or (arc.from == id and any at in 0..done {
                follows(phrases, starting_at[term][at], 0, shape, state.point, arc)
              }))
        }

        @follow(id, phrases, index, 0, shape, state.point)
      }
    }
    :in_phrase(index, done) => @follow(id, phrases, index, done, shape, state.point)
  }

  // These come last, so that a mark which was said keeps its words.
  if shape.fills_marks { @fill(id, state, shape) }
}

// Adds the edges that fill in a fixed mark. They get no further through the transcript.
fn Builder.fill(edit self, from: Size, state: State, shape: Shape) {
  proved require @is_valid() and from < @nodes.size
  claim @is_valid() and @extends(old self, -1)
  claim every arc: Arc {
    @has_arc(arc) == ((old self).has_arc(arc) or (arc.from == from and fills(shape, state, arc)))
  }

  // What's barred stays so until the next glyph.
  barred = state.point.barred
  steps = shape.steps(state.point)
  for tried, step in steps {
    invariant every arc: Arc {
      @has_arc(arc)
        == ((old self).has_arc(arc)
          or (arc.from == from
            and arc.to.spot == state.spot
            and arc.character is some(filled)
            and shape.fills_in(filled, arc.to.point)
            and any at in 0..tried {
              steps[at].barring(barred) == arc.to.point
                and Glyph { character: filled }.within(steps[at].allowed) == filled
            }))
    }

    to = step.barring(barred)
    mark = shape.mark_to_fill(to) else continue
    if step.allowed.has(mark) { @link(from, State { ..state, point: to }, none, mark) }
  }
}

// Adds the edges that carry on with a phrase, of which `done` glyphs have been spelled.
fn Builder.follow(
  edit self,
  from: Size,
  phrases: [Phrase],
  index: Size,
  done: Size,
  shape: Shape,
  point: Point,
) {
  proved require @is_valid() and from < @nodes.size
  claim @is_valid() and @extends(old self, -1)
  claim every arc: Arc {
    @has_arc(arc)
      == ((old self).has_arc(arc)
        or (arc.from == from and follows(phrases, index, done, shape, point, arc)))
  }

  phrase = phrases[index]
  if phrase.glyphs.is_empty() {
    @link(from, State { spot: :before_term(phrase.to), point }, index, none)
    return
  }

  glyph = phrase.glyphs[done]
  left = phrase.glyphs.size - done - 1
  steps = shape.steps(point)
  for tried, step in steps {
    invariant every arc: Arc {
      @has_arc(arc)
        == ((old self).has_arc(arc)
          or (arc.from == from
            and is_next_spot(phrase, index, done, arc.to.spot)
            and arc.character is some(heard)
            and any at in 0..tried {
              steps[at].barring(glyph.barred) == arc.to.point
                and glyph.within(steps[at].allowed) == heard
            }))
    }

    character = glyph.within(step.allowed) else continue
    to = step.barring(glyph.barred)
    if left > 0 {
      @link(from, State { spot: :in_phrase(index, done + 1), point: to }, index, character)
    }

    if left <= phrase.spare {
      @link(from, State { spot: :before_term(phrase.to), point: to }, index, character)
    }
  }
}

fn Builder.link(edit self, from: Size, state: State, phrase: Size?, character: u8?) {
  proved require @is_valid() and from < @nodes.size
  claim @is_valid() and @extends(old self, -1)
  claim every arc: Arc {
    @has_arc(arc) == ((old self).has_arc(arc) or arc == Arc { from, character, to: state })
  }

  to = @ids.get_or_insert(state, @nodes.size)
  if to == @nodes.size {
    @nodes.push(Node { rank: proof_only(rank_at(state.spot, @term_count)) })
    @waiting.push((to, state))
    @states = proof_only(@states + [state])
  }

  @nodes[from].edges.push(Edge { to, phrase, character })
}

pub fn without_dead_ends(take nodes: List<Node>) -> List<Node> {
  proved require nodes.size > 0 and not nodes[root].is_end and are_ranked(nodes)
  claim is_trim(result)
  claim every code: Code {
    spells(result, root, code.bytes) == spells(old nodes, root, code.bytes)
  }

  is_live = live_nodes(nodes)
  for edit node in nodes { node.edges.retain(edge => is_live[edge.to]) }

  prove keeps_live_edges(old nodes, nodes, is_live)
  prove every id in 0..nodes.size {
    every code: Code {
      spells(nodes, id, code.bytes) == spells(old nodes, id, code.bytes)
    }
  } by {
    dead_ends_spell_nothing(old nodes, nodes, is_live, id, code.bytes)
  }

  nodes
}

// Says for each node whether it leads to an end.
fn live_nodes(nodes: [Node]) -> List<Bool> {
  proved require are_ranked(nodes)
  claim result.size == nodes.size
  claim every id in 0..nodes.size { result[id] == leads_to_end(nodes, id) }

  sources = sources_of(nodes)
  var is_live = List.filled(nodes.size, false), waiting = List<Size>()
  for id, node in nodes {
    invariant every end in waiting { end < id and nodes[end].is_end }
    invariant every end in 0..id {
      if nodes[end].is_end { waiting.has(end) }
    }

    if node.is_end { waiting.push(id) }
  }

  prove every id in waiting { leads_to_end(nodes, id) } by { end_leads_to_end(nodes, id) }
  while waiting.pop() is some(id) {
    invariant every each in waiting { each < nodes.size and leads_to_end(nodes, each) }
    invariant every each in 0..nodes.size {
      if is_live[each] { leads_to_end(nodes, each) }
    }

    invariant every each in 0..nodes.size {
      if looks_live(nodes[each], is_live) { is_live[each] or waiting.has(each) }
    }

    if not is_live[id] {
      prove every source in sources[id] { leads_to_end(nodes, source) } by {
        source_leads_to_end(nodes, source, id)
      }

      is_live[id] = true
      waiting.extend(sources[id])
    }
  }

  prove every id in 0..nodes.size {
    every code: Code {
      if spells(nodes, id, code.bytes) { is_live[id] }
    }
  } by {
    spelling_node_is_marked(nodes, is_live, id, code.bytes)
  }

  is_live
}

// For each node, the nodes that have an edge to it.
fn sources_of(nodes: [Node]) -> List<List<Size>> {
  claim result.size == nodes.size
  claim every to: Size, from: Size {
    if to < nodes.size { result[to].has(from) == has_edge(nodes, from, to) }
  }

  var sources = List.filled(nodes.size, List<Size>())
  for id, node in nodes {
    for done, edge in node.edges {
      invariant every to: Size, from: Size {
        if to < nodes.size {
          sources[to].has(from)
            == ((from < id and has_edge(nodes, from, to))
              or (from == id and any at in 0..done { node.edges[at].to == to }))
        }
      }

      sources[edge.to].push(id)
    }
  }

  sources
}

pub fn Graph.has_path(self) -> Bool {
  proved require is_trim(@nodes)
  claim result == leads_to_end(@nodes, root)

  proof if @nodes[root].edges.first() is some(edge) { source_leads_to_end(@nodes, root, edge.to) }
  not @nodes[root].edges.is_empty()
}
