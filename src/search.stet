// Finds the codes that a graph spells, and how it spells each.

import ./differences { Difference }
import ./graph { Edge, Graph, root }

// What may come next at some nodes: the end of the code, or a character that leads to more nodes.
data Onward { can_end: Bool, targets: Map<u8, List<Size>> }

fn onward(graph: Graph, from: [Size]) -> Onward {
  var found = Onward { can_end: false, targets: Map() }, seen = Set<Size>(), waiting = copy from
  while waiting.pop() is some(id) {
    if seen.has(id) { continue }
    seen.add(id)
    if graph.nodes[id].is_end { found.can_end = true }
    for edge in graph.nodes[id].edges {
      match edge.character {
        some(character) => found.targets.get_or_insert(character, []).push(edge.to)
        none => waiting.push(edge.to)
      }
    }
  }

  found
}

// The start of a code, given as its size and last character, and the nodes that it leads to.
data Prefix { size: Size, last: u8?, nodes: List<Size> }

// Returns each code once, in ASCII order, or none if there are more than `limit`. All the paths
// that spell a prefix are followed together, and the graph has no dead ends, so every prefix that's
// tried leads to a new code.
pub fn codes(graph: Graph, limit: Int) -> List<Text>? {
  var found = List<Text>()
  var code = ""
  var waiting: List<Prefix> = [Prefix { size: 0, last: none, nodes: [root] }]
  while waiting.pop() is some(prefix) {
    if prefix.last is some(last) {
      code.truncate(prefix.size - 1)
      code.push(last)
    }

    next = onward(graph, prefix.nodes)
    if next.can_end { found.push(code) }
    if found.size > limit { return none }
    for character, nodes in next.targets {
      waiting.push(Prefix { size: prefix.size + 1, last: character, nodes })
    }
  }

  found.sorted()
}

// Returns the positions at which the graph's codes differ, without listing the codes.
pub fn differences(graph: Graph) -> List<Difference> {
  var found = List<Difference>()
  var nodes: List<Size> = [root]
  var position: Size = 0
  var can_be_absent = false
  while not nodes.is_empty() {
    next = onward(graph, nodes)
    can_be_absent = can_be_absent or next.can_end
    choices = next.targets.keys().sorted().map(character => Char(character))
    column = Difference { position, choices, can_be_absent }
    if column.has_choice() { found.push(column) }
    nodes = next.targets.values().flat_map(targets => targets)
    position += 1
  }

  found
}

// A node on the path so far, the characters spelled on the way to it, and its edges that were
// tried.
data Visit { node: Size, spelled: Size, tried: Size = 0 }

// Returns a path that spells one of the graph's codes. If there are several, earlier edges win.
pub fn path(graph: Graph, code: Str) -> List<Edge> {
  var visits: List<Visit> = [Visit { node: root, spelled: 0 }], seen = Set<(Size, Size)>()
  loop {
    visit = visits.last() else panic("the graph spells this code")
    node = graph.nodes[visit.node]
    if node.is_end and visit.spelled == code.size {
      return visits[..visits.size - 1].map(each => graph.nodes[each.node].edges[each.tried - 1])
    }

    edge = node.edges.get(visit.tried) else {
      _ = visits.pop()
      continue
    }

    visits[visits.size - 1].tried += 1
    if edge.character is not none and edge.character != code.get(visit.spelled) { continue }
    spelled = if edge.character is none { visit.spelled } else { visit.spelled + 1 }
    if not seen.has((edge.to, spelled)) {
      seen.add((edge.to, spelled))
      visits.push(Visit { node: edge.to, spelled })
    }
  }
}
