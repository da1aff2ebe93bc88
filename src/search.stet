// Finds the ways through a web of beams, in order of length.
//
// It isn't given the layout, so where a slide stands can't change which way gets which number.
import ./beams { Beam }

part proofs/search

// All that the search knows of a beam, apart from the beams that it goes on as.
pub data Stretch { length: Int, arrives: Bool }

// Indexes of beams, with their place among all the ways, counting from 1.
pub data Way { beams: List<Size>, number: Int, has_more: Bool }

// There's a Stretch for each beam, and each beam goes on as others in the list.
pub spec fn is_web(beams: [Beam], stretches: [Stretch]) -> Bool {
  stretches.size == beams.size and every beam in beams, next in beam.next { next < beams.size }
}

// Each beam goes on from the one before, and only the last arrives.
pub spec fn is_way(beams: [Beam], stretches: [Stretch], first: Size, way: [Size]) -> Bool {
  way.size > 0
    and way[0] == first
    and (every beam in way { beam < beams.size and beam < stretches.size })
    and (every i in 1..way.size { beams[way[i - 1]].next.has(way[i]) })
    and every i, beam in way { stretches[beam].arrives == (i == way.size - 1) }
}

// The way with this number, or the last one if there are fewer, or none if there's no way.
pub fn find_way(beams: [Beam], stretches: [Stretch], first: Size, number: Int) -> Way? {
  require first < beams.size, number >= 1
  proved require is_web(beams, stretches)
  claim if result is some(way) {
    is_way(beams, stretches, first, way.beams)
      and (way.number == number or (1 <= way.number < number and not way.has_more))
  } else {
    every way: List<Size> { not is_way(beams, stretches, first, way) }
  }

  (nodes, arrivals) = explore(beams, stretches, first, number)
  proof exhausted_means_no_way(beams, stretches, first, nodes)
  wanted = arrivals.first_items(number)
  way = path_to(nodes, try wanted.last()).map(node => nodes[node].beam)
  Way { beams: way, number: wanted.size, has_more: arrivals.size > number }
}

// The search keeps its ways as a tree, so that they share their beginnings.
type Node { beam: Size, previous: Size? }

// Returns the tree, and its nodes that arrive, from the shortest. It looks for one more than
// `number`.
//
// This is Dijkstra's search, but a beam may be taken once for each way that's wanted.
fn explore(
  beams: [Beam],
  stretches: [Stretch],
  first: Size,
  number: Int,
) -> (List<Node>, List<Size>) {
  require first < beams.size, number >= 1
  proved require is_web(beams, stretches)
  claim is_tree(beams, stretches, first, result.0)
  claim every node in result.1 {
    node < result.0.size and stretches[result.0[node].beam].arrives
  }

  claim if result.1.is_empty() { is_exhausted(beams, stretches, first, result.0) }

  var nodes: List<Node> = [Node { beam: first, previous: none }]
  var waiting = Heap<(Int, Size)>(), visits = List.filled(beams.size, 0)
  var arrivals = List<Size>()
  waiting.push((stretches[first].length, 0), (a, b) => a < b)
  while arrivals.size <= number and waiting.pop((a, b) => a < b) is some((length, node)) {
    // The tree only grows at its leaves.
    invariant is_tree(beams, stretches, first, nodes)
    invariant every count in visits { count >= 0 }

    // No node is dropped until its beam has been taken, so an empty heap leaves nothing untried.
    invariant every index, each in nodes {
      visits[each.beam] > 0 or any item in waiting.items() { item.1 == index }
    }

    invariant every index, count in visits {
      if count > 0 and arrivals.is_empty() { is_explored(beams, stretches, nodes, index) }
    }

    beam = nodes[node].beam
    if visits[beam] > number { continue }
    visits[beam] += 1
    if stretches[beam].arrives {
      arrivals.push(node)
      continue
    }

    for at, next in beams[beam].next {
      invariant every done in beams[beam].next[..at] { has_beam(nodes, done) }

      waiting.push((length + stretches[next].length, nodes.size), (a, b) => a < b)
      nodes.push(Node { beam: next, previous: node })
    }
  }

  (nodes, arrivals)
}

// The nodes from the root of the tree to `last`.
fn path_to(nodes: [Node], last: Size) -> List<Size> {
  claim result.size > 0 and result[result.size - 1] == last
  claim every i, index in result {
    index < nodes.size and nodes[index].previous == if i == 0 { none } else { some(result[i - 1]) }
  }

  var backward = List<Size>(), at: Size? = last
  while at is some(index) {
    invariant if backward.is_empty() { at == last } else { backward[0] == last }
    invariant every i, node in backward {
      node < nodes.size
        and nodes[node].previous == if i + 1 == backward.size { at } else { some(backward[i + 1]) }
    }

    backward.push(index)
    at = nodes[index].previous
  }

  backward.reversed()
}
