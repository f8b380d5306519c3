// The graph spells just the codes that the phrases can mean. The builder is proved to make an edge
// for each move between two states, and the moves are proved to follow the phrases and the shape.

part of graph

// An edge, with the state that it leads to in place of the node.
data Arc { from: Size, character: u8?, to: State }

spec fn is_start(shape: Shape, arc: Arc) -> Bool {
  arc.character is none and arc.to.spot == :before_term(0) and shape.starts_at(arc.to.point)
}

spec fn is_final(puzzle: Puzzle, state: State) -> Bool {
  state.spot is :before_term(term)
    and term == puzzle.term_count
    and puzzle.shape.hears_from(state.point, [], [])
}

spec fn is_move(puzzle: Puzzle, from: State, arc: Arc) -> Bool {
  is_spoken_move(puzzle, from, arc) or fills(puzzle.shape, from, arc)
}

spec fn fills(shape: Shape, from: State, arc: Arc) -> Bool {
  arc.to.spot == from.spot
    and arc.character is some(mark)
    and shape.can_fill(from.point, mark, arc.to.point)
}

spec fn is_spoken_move(puzzle: Puzzle, from: State, arc: Arc) -> Bool {
  match from.spot {
    :before_term(term) => any index, phrase in puzzle.phrases {
      phrase.from == term and follows(puzzle.phrases, index, 0, puzzle.shape, from.point, arc)
    }
    :in_phrase(index, done) => follows(puzzle.phrases, index, done, puzzle.shape, from.point, arc)
  }
}

// Whether the arc carries on with a phrase, of which `done` glyphs have been spelled.
spec fn follows(
  phrases: [Phrase],
  index: Int,
  done: Int,
  shape: Shape,
  point: Point,
  arc: Arc,
) -> Bool {
  phrase = phrases.get(index) else return false
  if phrase.glyphs.is_empty() {
    return arc.character is none
      and arc.to.spot == :before_term(phrase.to)
      and arc.to.point == point
  }

  0 <= done < phrase.glyphs.size
    and is_next_spot(phrase, index, done, arc.to.spot)
    and arc.character is some(character)
    and shape.can_step(point, phrase.glyphs[done], character, arc.to.point)
}

spec fn is_next_spot(phrase: Phrase, index: Int, done: Int, spot: Spot) -> Bool {
  match spot {
    :before_term(term) => term == phrase.to and phrase.glyphs.size - done - 1 <= phrase.spare
    :in_phrase(same, spelled) => same == index and spelled == done + 1 < phrase.glyphs.size
  }
}

spec fn rank_at(spot: Spot, term_count: Int) -> Int {
  if spot is :before_term(term) { max(term_count - term, 0) } else { term_count + 1 }
}

spec fn is_index_of(starting_at: [List<Size>], phrases: [Phrase]) -> Bool {
  (every term, indexes in starting_at {
    every index in indexes { index < phrases.size and phrases[index].from == term }
  })
    and every index, phrase in phrases {
      phrase.from < starting_at.size and starting_at[phrase.from].has(index)
    }
}

spec fn Builder.is_valid(self) -> Bool {
  @nodes.size > 0
    and @states.size == @nodes.size
    and @nodes[root].rank == @term_count + 1
    and (every id in 1..@nodes.size { @nodes[id].rank == rank_at(@states[id].spot, @term_count) })
    and (every state, id in @ids { 0 < id < @nodes.size and @states[id] == state })
    and (every entry in @waiting { 0 < entry.0 < @nodes.size and @states[entry.0] == entry.1 })
    and every node in @nodes {
      every edge in node.edges { 0 < edge.to < @nodes.size }
    }
}

spec fn Builder.has_arc(self, arc: Arc) -> Bool {
  opaque

  arc.from < @nodes.size and any edge in @nodes[arc.from].edges {
    edge.character == arc.character and edge.to < @states.size and @states[edge.to] == arc.to
  }
}

spec fn Builder.is_waiting(self, id: Int) -> Bool {
  any entry in @waiting { entry.0 == id }
}

// Nodes have only been added, and the new ones are waiting. No node but `ended` has become an end.
spec fn Builder.extends(self, before: Builder, ended: Int) -> Bool {
  @term_count == before.term_count
    and before.states.size == before.nodes.size <= @nodes.size == @states.size
    and (every id in 0..before.nodes.size {
      @states[id] == before.states[id]
        and (id == ended or @nodes[id].is_end == before.nodes[id].is_end)
        and if before.is_waiting(id) { @is_waiting(id) }
    })
    and every id in before.nodes.size..@nodes.size { @is_waiting(id) and not @nodes[id].is_end }
}

spec fn Builder.should_have(self, puzzle: Puzzle, arc: Arc) -> Bool {
  if arc.from == root {
    is_start(puzzle.shape, arc)
  } else {
    arc.from < @states.size and is_move(puzzle, @states[arc.from], arc)
  }
}

spec fn Builder.should_end(self, puzzle: Puzzle, id: Int) -> Bool {
  0 < id < @states.size and is_final(puzzle, @states[id])
}

// Nothing is wrong, and only the nodes that are waiting lack anything.
spec fn Builder.is_right_so_far(self, puzzle: Puzzle) -> Bool {
  (every arc: Arc {
    @has_arc(arc) == @should_have(puzzle, arc) or (@is_waiting(arc.from) and not @has_arc(arc))
  })
    and every id, node in @nodes {
      node.is_end == @should_end(puzzle, id) or (@is_waiting(id) and not node.is_end)
    }
}

spec fn Builder.mirrors(self, puzzle: Puzzle) -> Bool {
  @is_valid()
    and @term_count == puzzle.term_count
    and puzzle.phrases.size <= 1 << 48
    and (every phrase in puzzle.phrases { phrase.from < phrase.to <= puzzle.term_count })
    and (every arc: Arc { @has_arc(arc) == @should_have(puzzle, arc) })
    and every id, node in @nodes { node.is_end == @should_end(puzzle, id) }
}

// Whether the rest of the transcript, from a state on, can give these glyphs and this code.
spec fn reads(puzzle: Puzzle, state: State, glyphs: [Glyph], code: [u8]) -> Bool {
  puzzle.shape.hears_from(state.point, glyphs, code) and match state.spot {
    :before_term(term) => puzzle.can_say(term, glyphs)
    :in_phrase(index, done) => can_finish(puzzle, index, done, glyphs)
  }
}

spec fn can_finish(puzzle: Puzzle, index: Int, done: Int, glyphs: [Glyph]) -> Bool {
  phrase = puzzle.phrases.get(index) else return false
  any size in 0..glyphs.size + 1 {
    gives(phrase, done, glyphs, size) and puzzle.can_say(phrase.to, glyphs[size..])
  }
}

spec fn can_read(puzzle: Puzzle, state: State, code: [u8]) -> Bool {
  any said: Spelling { reads(puzzle, state, said.glyphs, code) }
}

spec fn reads_along(puzzle: Puzzle, arc: Arc, glyphs: [Glyph], code: [u8]) -> Bool {
  match arc.character {
    some(character) => code.first() == character
      and (reads(puzzle, arc.to, glyphs, code[1..])
        or (glyphs.size > 0 and reads(puzzle, arc.to, glyphs[1..], code[1..])))
    none => reads(puzzle, arc.to, glyphs, code)
  }
}

proof fn mirror_is_ranked(builder: Builder, puzzle: Puzzle) {
  require builder.mirrors(puzzle)
  claim are_ranked(builder.nodes)

  prove every id, node in builder.nodes {
    every edge in node.edges {
      edge.character is not none or rank_of(builder.nodes, edge.to) < rank_of(builder.nodes, id)
    }
  } by {
    prove builder.has_arc(Arc { from: id, character: edge.character, to: builder.states[edge.to] })
  }
}

proof fn mirror_spells_what_is_meant(builder: Builder, puzzle: Puzzle, code: [u8]) {
  require builder.mirrors(puzzle)
  claim spells(builder.nodes, root, code) == puzzle.can_mean(code)

  mirror_is_ranked(builder, puzzle)
  prove every edge in builder.nodes[root].edges {
    edge.character is none and if spells(builder.nodes, edge.to, code) { puzzle.can_mean(code) }
  } by {
    prove builder.has_arc(Arc {
      from: root,
      character: edge.character,
      to: builder.states[edge.to],
    })

    if spells(builder.nodes, edge.to, code) {
      spelled_code_can_be_read(builder, puzzle, edge.to, code)
    }
  }

  prove every said: Spelling {
    if puzzle.can_say(0, said.glyphs) and puzzle.shape.hears(said.glyphs, code) {
      spells(builder.nodes, root, code)
    }
  } by {
    prove any point: Point {
      puzzle.shape.starts_at(point) and puzzle.shape.hears_from(point, said.glyphs, code)
    } by {
      heard_code_has_start(puzzle.shape, said.glyphs, code)
    }

    prove every point: Point {
      if puzzle.shape.starts_at(point) and puzzle.shape.hears_from(point, said.glyphs, code) {
        spells(builder.nodes, root, code)
      }
    } by {
      arc = Arc { from: root, character: none, to: State { spot: :before_term(0), point } }
      prove every edge in builder.nodes[root].edges {
        if builder.states[edge.to] == arc.to { spells(builder.nodes, edge.to, code) }
      } by {
        read_code_is_spelled(builder, puzzle, edge.to, said.glyphs, code)
      }
    }
  }
}

// No reading is missing from the graph.
proof fn read_code_is_spelled(
  builder: Builder,
  puzzle: Puzzle,
  id: Size,
  glyphs: [Glyph],
  code: [u8],
) {
  require builder.mirrors(puzzle), are_ranked(builder.nodes), 0 < id < builder.nodes.size
  require reads(puzzle, builder.states[id], glyphs, code)
  decreases (code.size, rank_of(builder.nodes, id))
  claim spells(builder.nodes, id, code)

  state = builder.states[id]
  if is_final(puzzle, state) and code.is_empty() { return }
  reading_has_move(puzzle, id, state, glyphs, code)
  prove every arc: Arc {
    if arc.from == id and is_move(puzzle, state, arc) and reads_along(puzzle, arc, glyphs, code) {
      spells(builder.nodes, id, code)
    }
  } by {
    prove every edge in builder.nodes[id].edges {
      if edge.character == arc.character and builder.states[edge.to] == arc.to {
        spells(builder.nodes, id, code)
      }
    } by {
      if edge.character is none {
        read_code_is_spelled(builder, puzzle, edge.to, glyphs, code)
      } else if reads(puzzle, arc.to, glyphs, code[1..]) {
        read_code_is_spelled(builder, puzzle, edge.to, glyphs, code[1..])
      } else {
        read_code_is_spelled(builder, puzzle, edge.to, glyphs[1..], code[1..])
      }
    }
  }
}

proof fn reading_has_move(puzzle: Puzzle, id: Size, state: State, glyphs: [Glyph], code: [u8]) {
  require reads(puzzle, state, glyphs, code), not (is_final(puzzle, state) and code.is_empty())
  require puzzle.phrases.size <= 1 << 48
  claim any arc: Arc {
    arc.from == id and is_move(puzzle, state, arc) and reads_along(puzzle, arc, glyphs, code)
  }

  if puzzle.shape.fills_next(state.point, glyphs, code) {
    prove every to: Point {
      if puzzle.shape.can_fill(state.point, code[0], to)
          and puzzle.shape.hears_from(to, glyphs, code[1..]) {
        any arc: Arc {
          arc.from == id and is_move(puzzle, state, arc) and reads_along(puzzle, arc, glyphs, code)
        }
      }
    } by {
      filling = Arc { from: id, character: code[0], to: State { ..state, point: to } }
      prove is_move(puzzle, state, filling) and reads_along(puzzle, filling, glyphs, code)
    }

    return
  }

  if code.size > 0 { heard_code_has_step(puzzle.shape, state.point, glyphs, code) }
  match state.spot {
    :before_term(term) => {
      prove every index, phrase in puzzle.phrases {
        if can_finish(puzzle, index, 0, glyphs) {
          can_follow(puzzle, id, index, 0, state.point, glyphs, code)
        }
      } by {
        unfinished_phrase_has_move(puzzle, id, index, 0, state.point, glyphs, code)
      }
    }
    :in_phrase(index, done) =>
      unfinished_phrase_has_move(puzzle, id, index, done, state.point, glyphs, code)
  }
}

spec fn can_follow(
  puzzle: Puzzle,
  id: Int,
  index: Int,
  done: Int,
  point: Point,
  glyphs: [Glyph],
  code: [u8],
) -> Bool {
  any arc: Arc {
    arc.from == id
      and follows(puzzle.phrases, index, done, puzzle.shape, point, arc)
      and reads_along(puzzle, arc, glyphs, code)
  }
}

proof fn unfinished_phrase_has_move(
  puzzle: Puzzle,
  id: Size,
  index: Size,
  done: Size,
  point: Point,
  glyphs: [Glyph],
  code: [u8],
) {
  require can_finish(puzzle, index, done, glyphs), puzzle.shape.hears_from(point, glyphs, code)
  require not puzzle.shape.fills_next(point, glyphs, code)
  claim can_follow(puzzle, id, index, done, point, glyphs, code)

  phrase = puzzle.phrases[index]
  if phrase.glyphs.is_empty() {
    arc = Arc { from: id, character: none, to: State { spot: :before_term(phrase.to), point } }
    prove follows(puzzle.phrases, index, done, puzzle.shape, point, arc)
      and reads_along(puzzle, arc, glyphs, code)
    return
  }

  heard_code_has_step(puzzle.shape, point, glyphs, code)
  prove every to: Point, size: Size {
    if puzzle.shape.can_step(point, glyphs[0], code[0], to)
        and puzzle.shape.hears_from(to, glyphs[1..], code[1..])
        and gives(phrase, done, glyphs, size)
        and puzzle.can_say(phrase.to, glyphs[size..]) {
      can_follow(puzzle, id, index, done, point, glyphs, code)
    }
  } by {
    spot: Spot = if size == 1 { :before_term(phrase.to) } else { :in_phrase(index, done + 1) }
    arc = Arc { from: id, character: code[0], to: State { spot, point: to } }
    prove glyphs[1..][size - 1..] == glyphs[size..]
    prove size == 1 or gives(phrase, done + 1, glyphs[1..], size - 1)
    prove follows(puzzle.phrases, index, done, puzzle.shape, point, arc)
    prove reads_along(puzzle, arc, glyphs, code)
  }
}

// The graph makes no reading up.
proof fn spelled_code_can_be_read(builder: Builder, puzzle: Puzzle, id: Size, code: [u8]) {
  require builder.mirrors(puzzle), 0 < id < builder.nodes.size, spells(builder.nodes, id, code)
  decreases (code.size, rank_of(builder.nodes, id))
  claim can_read(puzzle, builder.states[id], code)

  state = builder.states[id]
  if builder.nodes[id].is_end and code.is_empty() { return }

  prove every edge in builder.nodes[id].edges {
    if spells_along(builder.nodes, id, edge, code) { can_read(puzzle, state, code) }
  } by {
    arc = Arc { from: id, character: edge.character, to: builder.states[edge.to] }
    rest = if edge.character is none { code } else { code[1..] }
    spelled_code_can_be_read(builder, puzzle, edge.to, rest)
    prove every said: Spelling {
      if reads(puzzle, arc.to, said.glyphs, rest) { can_read(puzzle, state, code) }
    } by {
      move_can_be_read(puzzle, state, arc, said.glyphs, code)
    }
  }
}

spec fn spells_along(nodes: [Node], id: Int, edge: Edge, code: [u8]) -> Bool {
  match edge.character {
    some(character) => code.first() == character and spells(nodes, edge.to, code[1..])
    none => rank_of(nodes, edge.to) < rank_of(nodes, id) and spells(nodes, edge.to, code)
  }
}

spec fn goes_on(puzzle: Puzzle, arc: Arc, later: [Glyph], code: [u8]) -> Bool {
  match arc.character {
    some(character) => code.first() == character and reads(puzzle, arc.to, later, code[1..])
    none => reads(puzzle, arc.to, later, code)
  }
}

proof fn move_can_be_read(puzzle: Puzzle, state: State, arc: Arc, later: [Glyph], code: [u8]) {
  require every phrase in puzzle.phrases { phrase.from < phrase.to <= puzzle.term_count }
  require is_move(puzzle, state, arc), goes_on(puzzle, arc, later, code)
  claim can_read(puzzle, state, code)

  if fills(puzzle.shape, state, arc) {
    filled_mark_is_heard(puzzle.shape, state.point, arc.to.point, later, code)
    return
  }

  match state.spot {
    :before_term(term) => prove every index, phrase in puzzle.phrases {
      if phrase.from == term and follows(puzzle.phrases, index, 0, puzzle.shape, state.point, arc) {
        can_read(puzzle, state, code)
      }
    } by {
      followed_phrase_can_finish(puzzle, index, 0, state.point, arc, later, code)
      prove reads(puzzle, state, with_glyph(phrase, 0, later).glyphs, code)
    }
    :in_phrase(index, done) => {
      followed_phrase_can_finish(puzzle, index, done, state.point, arc, later, code)
    }
  }
}

spec fn with_glyph(phrase: Phrase, at: Int, later: [Glyph]) -> Spelling {
  Spelling { glyphs: if phrase.glyphs.get(at) is some(glyph) { [glyph] + later } else { later } }
}

proof fn followed_phrase_can_finish(
  puzzle: Puzzle,
  index: Int,
  done: Int,
  point: Point,
  arc: Arc,
  later: [Glyph],
  code: [u8],
) {
  require follows(puzzle.phrases, index, done, puzzle.shape, point, arc),
    goes_on(puzzle, arc, later, code)

  spec phrase = puzzle.phrases[index]
  spec glyphs = with_glyph(phrase, done, later).glyphs
  claim can_finish(puzzle, index, done, glyphs) and puzzle.shape.hears_from(point, glyphs, code)

  if phrase.glyphs.is_empty() {
    prove gives(phrase, done, glyphs, 0) and glyphs[0..] == later
    return
  }

  prove glyphs[1..] == later
  step_is_heard(puzzle.shape, point, arc.to.point, glyphs, code)
  if arc.to.spot is :before_term(_) {
    prove gives(phrase, done, glyphs, 1)
  } else {
    prove every size in 0..later.size + 1 {
      if gives(phrase, done + 1, later, size) {
        gives(phrase, done, glyphs, size + 1) and glyphs[size + 1..] == later[size..]
      }
    }
  }
}
