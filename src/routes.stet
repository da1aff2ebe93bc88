// The routes that a photon can take from its source to a meeting point, and their lengths.
import ./lengths
import ./light { Light }
import ./optics { Ray }

// One beam, and the way through the mount at its end. Lengths are in nanometers.
pub data Leg { beam: Size, mount: Size, air: Int, glass: Int }

// It ends at the center of the meeting point, whose own glass isn't counted.
pub data Route { legs: List<Leg> }

pub fn Route.air(self) -> Int { @legs.sum(leg => leg.air) }
pub fn Route.glass(self) -> Int { @legs.sum(leg => leg.glass) }

pub fn Route.length(self) -> Int {
  claim result == @total()

  @air() + @glass()
}

pub spec fn Route.total(self) -> Int { @legs.sum(leg => leg.air + leg.glass) }

// How many times it goes through a mount.
pub fn Route.passes(self, mount: Size) -> Size { @legs.count(leg => leg.mount == mount) }

// A route, with its place among the photon's routes, counting from 1.
pub data Found { route: Route, number: Int, has_more: Bool }

// Light can go along these beams from where the photon starts, and the last is the first of them
// that arrives.
pub spec fn is_way(light: Light, photon: Ray, meeting: Size, way: [Size]) -> Bool {
  way.size > 0
    and light.is_walk(way)
    and light.beams[way[0]].ray == photon
    and every i, beam in way { arrives(light, beam, meeting) == (i == way.size - 1) }
}

// The leg has all of its beam's air, and all the air and glass of the mount at its end.
spec fn is_measured(light: Light, meeting: Size, leg: Leg) -> Bool {
  beam = light.beams.get(leg.beam) else return false
  part = light.layout.mounts.get(leg.mount)?.part else return false
  per_step = if beam.ray.heading.is_diagonal() { 35_355_339 } else { 25_000_000 }
  in_slide = if part is :slide(slide) { 25_000_000 + 2 * slide.position.units * 1000 } else { 0 }
  beam.flight.hit == leg.mount
    and leg.air == beam.flight.steps * per_step + in_slide
    and leg.glass
      == if leg.mount == meeting { 0 } else { lengths.glass_delay(part, beam.ray.color) }
}

pub spec fn is_route(light: Light, photon: Ray, meeting: Size, route: Route) -> Bool {
  is_way(light, photon, meeting, route.legs.map(leg => leg.beam))
    and every leg in route.legs { is_measured(light, meeting, leg) }
}

// The route with this number, or the last one if there are fewer, or none if the photon doesn't
// reach `meeting`.
//
// Routes are numbered from the shortest, with every slide at 0. Otherwise moving a slide to match
// two routes could give their numbers to others.
pub fn find(light: Light, photon: Ray, meeting: Size, number: Int) -> Found? {
  require number >= 1, meeting < light.layout.mounts.size
  claim if result is some(found) {
    is_route(light, photon, meeting, found.route)
      and (found.number == number or (1 <= found.number < number and not found.has_more))
  }

  claim if result is none {
    every way: List<Size> { not is_way(light, photon, meeting, way) }
  }

  first = light.beams.find_where(beam => beam.ray == photon) else panic("every photon is traced")
  (steps, arrivals) = search(light, first, meeting, number)
  proof no_way_unless_found(light, photon, meeting, first, steps)
  wanted = arrivals.first_items(number)
  legs = steps_to(steps, try wanted.last())
    .map(step => leg(light, steps[step].beam, meeting) else panic("a route stays on the table"))
  Found { route: Route { legs }, number: wanted.size, has_more: arrivals.size > number }
}

// The search keeps its routes as a tree, so that they share their beginnings.
type Step { beam: Size, previous: Size? }

// Each step goes on from an earlier one that hasn't arrived, except for the photon's first beam.
spec fn is_tree(light: Light, first: Size, meeting: Size, steps: [Step]) -> Bool {
  (every step in steps { step.beam < light.beams.size }) and every index, step in steps {
    if step.previous is some(previous) {
      previous < index
        and light.beams[steps[previous].beam].next.has(step.beam)
        and not arrives(light, steps[previous].beam, meeting)
    } else {
      step.beam == first
    }
  }
}

// The beam hasn't arrived, and the tree has each beam that it goes on as, unless that leaves the
// table.
spec fn is_explored(light: Light, meeting: Size, steps: [Step], beam: Size) -> Bool {
  not arrives(light, beam, meeting) and every next in light.beams[beam].next {
    light.beams[next].flight.hit is none or has_beam(steps, next)
  }
}

spec fn has_beam(steps: [Step], beam: Size) -> Bool {
  any step in steps { step.beam == beam }
}

spec fn is_exhausted(light: Light, first: Size, meeting: Size, steps: [Step]) -> Bool {
  has_beam(steps, first) and every step in steps {
    step.beam < light.beams.size and is_explored(light, meeting, steps, step.beam)
  }
}

proof fn no_way_unless_found(light: Light, photon: Ray, meeting: Size, first: Size, steps: [Step]) {
  require meeting < light.layout.mounts.size,
    first < light.beams.size,
    light.beams[first].ray == photon
  claim every way: List<Size> {
    not (is_exhausted(light, first, meeting, steps) and is_way(light, photon, meeting, way))
  } by {
    if is_exhausted(light, first, meeting, steps) and is_way(light, photon, meeting, way) {
      ways_stay_in_tree(light, photon, meeting, steps, way, way.size - 1)
    }
  }
}

proof fn ways_stay_in_tree(
  light: Light,
  photon: Ray,
  meeting: Size,
  steps: [Step],
  way: [Size],
  at: Int,
) {
  require meeting < light.layout.mounts.size,
    is_way(light, photon, meeting, way),
    0 <= at < way.size
  require has_beam(steps, way[0])
  require every step in steps {
    step.beam < light.beams.size and is_explored(light, meeting, steps, step.beam)
  }

  claim has_beam(steps, way[at])

  if at > 0 {
    ways_stay_in_tree(light, photon, meeting, steps, way, at - 1)
  }
}

// Returns the tree, and its steps that arrive, from the shortest. It looks for one more than
// `number`.
//
// This is Dijkstra's search, but a beam may be taken once for each route that's wanted.
fn search(light: Light, first: Size, meeting: Size, number: Int) -> (List<Step>, List<Size>) {
  require first < light.beams.size, meeting < light.layout.mounts.size, number >= 1
  claim is_tree(light, first, meeting, result.0)
  claim every step in result.1 {
    step < result.0.size and arrives(light, result.0[step].beam, meeting)
  }

  claim if result.1.is_empty() { is_exhausted(light, first, meeting, result.0) }

  var steps: List<Step> = [Step { beam: first, previous: none }]
  var waiting = Heap<(Int, Size)>(), visits = List.filled(light.beams.size, 0)
  var arrivals = List<Size>()
  waiting.push((length_at_rest(light, first, meeting), 0), (a, b) => a < b)
  while arrivals.size <= number and waiting.pop((a, b) => a < b) is some((length, step)) {
    invariant visits.size == light.beams.size and steps.size > 0 and steps[0].beam == first
    invariant is_tree(light, first, meeting, steps)
    invariant every count in visits { count >= 0 }
    invariant every index, each in steps {
      visits[each.beam] > 0 or any item in waiting.items() { item.1 == index }
    }

    invariant every index, count in visits {
      if count > 0 and arrivals.is_empty() { is_explored(light, meeting, steps, index) }
    }

    beam = steps[step].beam
    if visits[beam] > number { continue }
    visits[beam] += 1
    if arrives(light, beam, meeting) {
      arrivals.push(step)
      continue
    }

    spec before = steps
    for at, next in light.beams[beam].next {
      invariant before.is_prefix_of(steps)
      invariant every index: Size {
        if has_beam(before, index) { has_beam(steps, index) }
      }

      invariant every done in light.beams[beam].next[..at] {
        light.beams[done].flight.hit is none or has_beam(steps, done)
      }

      if light.beams[next].flight.hit is none { continue }
      waiting.push((length + length_at_rest(light, next, meeting), steps.size), (a, b) => a < b)
      steps.push(Step { beam: next, previous: step })
      prove steps[steps.size - 1].beam == next
    }
  }

  (steps, arrivals)
}

// The steps from the root of the tree to `last`.
fn steps_to(steps: [Step], last: Size) -> List<Size> {
  claim result.size > 0 and result[result.size - 1] == last
  claim every i, index in result {
    index < steps.size and steps[index].previous == if i == 0 { none } else { some(result[i - 1]) }
  }

  var backward = List<Size>(), at: Size? = last
  while at is some(index) {
    invariant if backward.is_empty() { at == last } else { backward[0] == last }
    invariant every i, step in backward {
      step < steps.size
        and steps[step].previous == if i + 1 == backward.size { at } else { some(backward[i + 1]) }
    }

    backward.push(index)
    at = steps[index].previous
  }

  backward.reversed()
}

// Light that only hits the meeting point's housing hasn't arrived.
fn arrives(light: Light, index: Size, meeting: Size) -> Bool {
  beam = light.beams[index]
  beam.flight.hit == meeting
    and optics.fate(light.layout.mounts[meeting], beam.arrival()) is :goes_on | :detected
}

fn leg(light: Light, index: Size, meeting: Size) -> Leg? {
  claim if result is some(measured) {
    measured.beam == index and is_measured(light, meeting, measured)
  }

  beam = light.beams[index]
  mount = try beam.flight.hit
  part = light.layout.mounts[mount].part
  Leg {
    beam: index,
    mount,
    air: lengths.between_holes(beam.ray.heading, beam.flight.steps) + lengths.air_inside(part),
    glass: if mount == meeting { 0 } else { lengths.glass_delay(part, beam.ray.color) },
  }
}

fn length_at_rest(light: Light, index: Size, meeting: Size) -> Int {
  Leg { mount, air, glass, .. } = leg(light, index, meeting) else return 0
  part = light.layout.mounts[mount].part
  air
    + glass
    - if part is :slide(slide) { slide.position.units * lengths.per_slide_step } else { 0 }
}
