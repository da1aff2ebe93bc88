import random
import ./flight { Flight }
import ./grid { Hole }
import ./optics { Ray }

// The search only reads `next`.
fn beam_to(next: [Size]) -> Beam {
  hole = Hole { column: 1, row: 1 }
  Beam {
    ray: Ray { hole, heading: :east, color: :red },
    flight: Flight { steps: 0, last: hole, hit: none },
    next: copy next,
  }
}

const limit = 14

// A plain version: the length of every way from `beam` that's no longer than `limit`.
fn lengths_from(beams: [Beam], stretches: [Stretch], beam: Size, so_far: Int) -> List<Int> {
  length = so_far + stretches[beam].length
  if length > limit { return [] }
  if stretches[beam].arrives { return [length] }
  beams[beam].next.flat_map(next => lengths_from(beams, stretches, next, length))
}

// With so few beams and lengths, most webs have loops and ties.
test "each way has one number, from the shortest, in any web" (seed: u32) {
  var rng = random.new(seed)
  beams = List.filled_by(6, _ => {
    beam_to(Set.of(List.filled_by(1 + rng.below(2), _ => Size(rng.below(6)))).keys())
  })

  stretches = List.filled_by(6, index => Stretch { length: 1 + rng.below(3), arrives: index >= 4 })
  expected = lengths_from(beams, stretches, 0, 0).sorted()
  var seen = Set<List<Size>>()
  for number in 1..=min(expected.size + 1, 20) {
    way = find_way(beams, stretches, 0, number) else break
    length = way.beams.sum(beam => stretches[beam].length)
    if number <= expected.size {
      expect way.number == number and length == expected[number - 1] and not seen.has(way.beams)
    } else {
      expect way.number == expected.size or length > limit
    }

    expect way.has_more == (find_way(beams, stretches, 0, number + 1)?.number == number + 1)
    seen.add(way.beams)
  }

  expect seen.size >= min(expected.size, 20)
}
