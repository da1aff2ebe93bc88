// What the search's tree holds, and why a search that finds nothing has missed nothing.
part of search

// Each step goes on from an earlier one that hasn't arrived, except for the first beam's.
spec fn is_tree(beams: [Beam], stretches: [Stretch], first: Size, steps: [Step]) -> Bool {
  (every step in steps { step.beam < beams.size and step.beam < stretches.size })
    and every index, step in steps {
      if step.previous is some(previous) {
        previous < index
          and beams[steps[previous].beam].next.has(step.beam)
          and not stretches[steps[previous].beam].arrives
      } else {
        step.beam == first
      }
    }
}

spec fn has_beam(steps: [Step], beam: Size) -> Bool {
  any step in steps { step.beam == beam }
}

// The beam doesn't arrive, and the tree has each beam that it goes on as.
spec fn is_explored(beams: [Beam], stretches: [Stretch], steps: [Step], beam: Size) -> Bool {
  beam < beams.size
    and beam < stretches.size
    and not stretches[beam].arrives
    and every next in beams[beam].next { has_beam(steps, next) }
}

spec fn is_exhausted(beams: [Beam], stretches: [Stretch], first: Size, steps: [Step]) -> Bool {
  has_beam(steps, first) and every step in steps { is_explored(beams, stretches, steps, step.beam) }
}

proof fn exhausted_means_no_way(beams: [Beam], stretches: [Stretch], first: Size, steps: [Step]) {
  claim every way: List<Size> {
    not (is_exhausted(beams, stretches, first, steps) and is_way(beams, stretches, first, way))
  } by {
    if is_exhausted(beams, stretches, first, steps) and is_way(beams, stretches, first, way) {
      way_stays_in_tree(beams, stretches, steps, way, way.size - 1)
    }
  }
}

proof fn way_stays_in_tree(
  beams: [Beam],
  stretches: [Stretch],
  steps: [Step],
  way: [Size],
  at: Int,
) {
  require 0 <= at < way.size
  require is_way(beams, stretches, way[0], way), is_exhausted(beams, stretches, way[0], steps)
  claim has_beam(steps, way[at])

  if at > 0 { way_stays_in_tree(beams, stretches, steps, way, at - 1) }
}
