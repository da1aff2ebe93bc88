// What the search's tree holds, and why a search that finds nothing has missed nothing.
part of search

// Each node goes on from an earlier one that hasn't arrived, except for the first beam's.
spec fn is_tree(beams: [Beam], stretches: [Stretch], first: Size, nodes: [Node]) -> Bool {
  (every node in nodes { node.beam < beams.size and node.beam < stretches.size })
    and every index, node in nodes {
      if node.previous is some(previous) {
        previous < index
          and beams[nodes[previous].beam].next.has(node.beam)
          and not stretches[nodes[previous].beam].arrives
      } else {
        node.beam == first
      }
    }
}

spec fn has_beam(nodes: [Node], beam: Size) -> Bool {
  any node in nodes { node.beam == beam }
}

// The beam doesn't arrive, and the tree has each beam that it goes on as.
spec fn is_explored(beams: [Beam], stretches: [Stretch], nodes: [Node], beam: Size) -> Bool {
  beam < beams.size
    and beam < stretches.size
    and not stretches[beam].arrives
    and every next in beams[beam].next { has_beam(nodes, next) }
}

spec fn is_exhausted(beams: [Beam], stretches: [Stretch], first: Size, nodes: [Node]) -> Bool {
  has_beam(nodes, first) and every node in nodes { is_explored(beams, stretches, nodes, node.beam) }
}

proof fn exhausted_means_no_way(beams: [Beam], stretches: [Stretch], first: Size, nodes: [Node]) {
  claim every way: List<Size> {
    not (is_exhausted(beams, stretches, first, nodes) and is_way(beams, stretches, first, way))
  } by {
    if is_exhausted(beams, stretches, first, nodes) and is_way(beams, stretches, first, way) {
      way_stays_in_tree(beams, stretches, nodes, way, way.size - 1)
    }
  }
}

proof fn way_stays_in_tree(
  beams: [Beam],
  stretches: [Stretch],
  nodes: [Node],
  way: [Size],
  at: Int,
) {
  require 0 <= at < way.size
  require is_way(beams, stretches, way[0], way), is_exhausted(beams, stretches, way[0], nodes)
  claim has_beam(nodes, way[at])

  if at > 0 { way_stays_in_tree(beams, stretches, nodes, way, at - 1) }
}
