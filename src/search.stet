// Finds the codes that a graph spells, and how it spells each.

part proofs/search, proofs/columns

import ./differences { Difference, are_exact_for, is_column_for, vary_at }
import ./graph { Edge, Graph, Node, are_ranked, is_trim, leads_to_end, rank_of, root, spells }
import ./meaning { Code }

// The graph spells each of them, and no two are the same.
pub spec fn are_codes_of(codes: [Text], nodes: [Node]) -> Bool {
  every i, code in codes {
    spells(nodes, root, code.bytes) and every j in 0..i { codes[j] != code }
  }
}

// What may come next at some nodes: the end of the code, or a character that leads to more nodes.
pub data Onward { can_end: Bool, targets: Map<u8, List<Size>> }

pub fn onward(graph: Graph, from: [Size]) -> Onward {
  proved require is_trim(graph.nodes)
  claim result.follows(graph.nodes, from)

  var found = Onward { can_end: false, targets: Map() }, seen = Set<Size>(), waiting = copy from
  while waiting.pop() is some(id) {
    invariant every each in from { seen.has(each) or waiting.has(each) }
    invariant every each in waiting { is_within(graph.nodes, each, from) }
    invariant every each in seen { found.has_taken(graph.nodes, each, seen, waiting) }
    invariant found.is_sound(graph.nodes, from)

    if seen.has(id) { continue }
    seen.add(id)
    found.add(graph.nodes, id, edit waiting, proof_only(from))
  }

  proof closed_search_follows(graph.nodes, from, found, seen)
  found
}

// Adds what may come next at one node. The nodes that it reaches without spelling are left waiting.
fn Onward.add(
  edit self,
  nodes: [Node],
  id: Size,
  edit waiting: List<Size>,
  from: ProofOnly<List<Size>>,
) {
  proved require is_trim(nodes) and @is_sound(nodes, from) and is_within(nodes, id, from)
  proved require every each in waiting { is_within(nodes, each, from) }
  claim @is_sound(nodes, from) and every each in waiting { is_within(nodes, each, from) }
  claim @includes(old self) and every each in old waiting { waiting.has(each) }
  claim id < nodes.size and (@can_end or not nodes[id].is_end)
  claim every edge in nodes[id].edges {
    if edge.character is some(character) {
      @has_target(character, edge.to)
    } else {
      waiting.has(edge.to)
    }
  }

  if nodes[id].is_end { @can_end = true }

  for done, edge in nodes[id].edges {
    invariant every earlier in nodes[id].edges[..done] {
      if earlier.character is some(character) {
        @has_target(character, earlier.to)
      } else {
        waiting.has(earlier.to)
      }
    }

    match edge.character {
      some(character) => @targets.get_or_insert(character, []).push(edge.to)
      none => waiting.push(edge.to)
    }
  }
}

// The start of a code, given as its size and last character, and the nodes that it leads to.
data Prefix { size: Size, last: u8?, nodes: List<Size>, text: ProofOnly<List<u8>> }

// Returns each code once, in ASCII order, or none if there are more than `limit`. All the paths
// that spell a prefix are followed together, and the graph has no dead ends, so every prefix that's
// tried leads to a new code.
pub fn codes(graph: Graph, limit: Int) -> List<Text>? {
  proved require is_trim(graph.nodes) and limit >= 0
  claim if result is some(all) {
    all.size <= limit
      and are_codes_of(all, graph.nodes)
      and (every i in 1..all.size { all[i - 1] < all[i] })
      and every code: Code {
        if spells(graph.nodes, root, code.bytes) {
          any each in all { each.bytes == code.bytes }
        }
      }
  } else {
    any many: List<Text> { many.size > limit and are_codes_of(many, graph.nodes) }
  }

  var found = List<Text>()
  var code = ""
  var waiting: List<Prefix> = [Prefix { size: 0, last: none, nodes: [root], text: proof_only([]) }]
  while waiting.pop() is some(prefix) {
    invariant found.size <= limit and are_codes_of(found, graph.nodes)
    invariant every each in waiting { each.is_right(graph.nodes) and each.continues(code.bytes) }
    invariant every i in 0..waiting.size {
      every j in 0..i { waiting[j].size <= waiting[i].size }
    }

    invariant are_apart(waiting, found)
    invariant every each: Code {
      if spells(graph.nodes, root, each.bytes) { is_covered(each.bytes, waiting, found) }
    }

    if prefix.last is some(last) {
      code.truncate(prefix.size - 1)
      code.push(last)
    }

    prove code.bytes == prefix.text
    next = onward(graph, prefix.nodes)
    spec before = waiting
    spec found_before = found
    prove next.can_end == spells(graph.nodes, root, code.bytes) by {
      prefix_ends(graph.nodes, prefix, next)
    }

    if next.can_end { found.push(code) }
    prove are_codes_of(found, graph.nodes)
    if found.size > limit { return none }
    prefix.extend(next, edit waiting)
    prove every each in waiting[before.size..] { each.is_right(graph.nodes) } by {
      longer_prefix_is_right(graph.nodes, prefix, next, each)
    }

    prove every each in waiting { each.is_right(graph.nodes) and each.continues(code.bytes) }
    proof still_apart(before, found_before, prefix, waiting, found)
    prove every each: Code {
      if spells(graph.nodes, root, each.bytes) and prefix.text.is_prefix_of(each.bytes) {
        is_covered(each.bytes, waiting, found)
      }
    } by {
      if each.bytes.size > prefix.size {
        longer_code_has_target(graph.nodes, prefix, next, each.bytes)
      }
    }
  }

  found.sorted()
}

// Adds each prefix that's one character longer.
fn Prefix.extend(self, next: Onward, edit waiting: List<Prefix>) {
  claim waiting.size >= (old waiting).size and identical(waiting[..(old waiting).size], old waiting)
  claim every i in (old waiting).size..waiting.size {
    waiting[i].is_child_of(self, next)
      and every j in (old waiting).size..i { waiting[j].last != waiting[i].last }
  }

  claim every character, _ in next.targets {
    any i in (old waiting).size..waiting.size { waiting[i].last == character }
  }

  for character, nodes in next.targets {
    waiting.push(Prefix {
      size: @size + 1,
      last: character,
      nodes,
      text: proof_only(@text + [character]),
    })
  }
}

// Returns the positions at which the graph's codes differ, without listing the codes.
pub fn differences(graph: Graph) -> List<Difference> {
  proved require is_trim(graph.nodes)
  claim are_exact_for(result, code => spells(graph.nodes, root, code))

  var found = List<Difference>()
  var nodes: List<Size> = [root]
  var position: Size = 0
  var can_be_absent = false
  while not nodes.is_empty() {
    invariant every done in 0..position {
      if differ_at(graph.nodes, done) { found.any(each => each.position == done) }
    }

    next = onward(graph, nodes)
    can_be_absent = can_be_absent or next.can_end
    column = Difference { position, choices: next.choices(), can_be_absent }
    proof column_is_exact(graph.nodes, nodes, next, column)
    if column.has_choice() { found.push(column) }
    spec before = nodes
    nodes = next.all_targets()
    proof targets_are_next(graph.nodes, before, next, nodes, position)
    position += 1
  }

  proof no_code_is_longer(graph.nodes, position)
  found
}

fn Onward.choices(self) -> List<Char> {
  claim @has_choices(result)

  @targets.keys().sorted().map(character => Char(character))
}

fn Onward.all_targets(self) -> List<Size> {
  claim @has_targets(result)

  @targets.values().flat_map(targets => targets)
}

// Returns one of the graph's codes, of which there has to be one.
pub fn any_code(graph: Graph) -> Text {
  proved require is_trim(graph.nodes)
  claim spells(graph.nodes, root, result.bytes)

  var code = "", id = root
  while not graph.nodes[id].is_end {
    // Whatever is spelled from here on finishes one of the codes.
    invariant every rest: Code {
      if spells(graph.nodes, id, rest.bytes) { spells(graph.nodes, root, code.bytes + rest.bytes) }
    }

    edge = graph.nodes[id].edges[0]
    spec before = code
    if edge.character is some(character) { code.push(character) }
    prove every rest: Code {
      if spells(graph.nodes, edge.to, rest.bytes) {
        spells(graph.nodes, root, code.bytes + rest.bytes)
      }
    } by {
      longer = Code { bytes: code.bytes[before.size..] + rest.bytes }
      prove spells(graph.nodes, id, longer.bytes)
      prove before.bytes + longer.bytes == code.bytes + rest.bytes
    }

    id = edge.to
  }

  code
}

// A node on the path so far, the characters spelled on the way to it, and its edges that were
// tried.
data Visit { node: Size, spelled: Size, tried: Size = 0 }

// Returns a path that spells one of the graph's codes. If there are several, earlier edges win.
pub fn path(graph: Graph, code: Str) -> List<Edge> {
  var visits: List<Visit> = [Visit { node: root, spelled: 0 }], seen = Set<(Size, Size)>()
  loop {
    visit = visits.last() else panic("the graph spells this code")
    node = graph.nodes[visit.node]
    if node.is_end and visit.spelled == code.size {
      return visits[..visits.size - 1].map(each => graph.nodes[each.node].edges[each.tried - 1])
    }

    edge = node.edges.get(visit.tried) else {
      _ = visits.pop()
      continue
    }

    visits[visits.size - 1].tried += 1
    if edge.character is not none and edge.character != code.get(visit.spelled) { continue }
    spelled = if edge.character is none { visit.spelled } else { visit.spelled + 1 }
    if not seen.has((edge.to, spelled)) {
      seen.add((edge.to, spelled))
      visits.push(Visit { node: edge.to, spelled })
    }
  }
}
