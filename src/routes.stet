// The routes that a photon can take from its source to a meeting point, and their lengths.
import ./lengths
import ./light { Light }
import ./optics { Ray }

// One beam, and the way through the mount at its end. Lengths are in nanometers.
pub data Leg { beam: Size, mount: Size, air: Int, glass: Int }

// It ends at the center of the meeting point, whose own glass isn't counted.
pub data Route { legs: List<Leg> }

pub fn Route.air(self) -> Int { @legs.sum(leg => leg.air) }
pub fn Route.glass(self) -> Int { @legs.sum(leg => leg.glass) }

pub fn Route.length(self) -> Int {
  claim result == @total()

  @air() + @glass()
}

pub spec fn Route.total(self) -> Int { @legs.sum(leg => leg.air + leg.glass) }

// How many times it goes through a mount.
pub fn Route.passes(self, mount: Size) -> Size { @legs.count(leg => leg.mount == mount) }

// A route, with its place among the photon's routes, counting from 1.
pub data Found { route: Route, number: Int, has_more: Bool }

// The route with this number, or the last one if there are fewer, or none if the photon doesn't
// reach `meeting`.
//
// Routes are numbered from the shortest, with every slide at 0. Otherwise moving a slide to match
// two routes could give their numbers to others.
pub fn find(light: Light, photon: Ray, meeting: Size, number: Int) -> Found? {
  require number >= 1

  first = light.beams.find_where(beam => beam.ray == photon) else panic("every photon is traced")

  // This is Dijkstra's search, but a beam may be taken once for each route that's wanted.
  var steps: List<Step> = [Step { beam: first, previous: none }]
  var waiting = Heap<(Int, Size)>(), visits = List.filled(light.beams.size, 0)
  var arrivals = List<Size>()
  waiting.push((length_at_rest(light, first, meeting), 0), (a, b) => a < b)
  while arrivals.size <= number and waiting.pop((a, b) => a < b) is some((length, step)) {
    beam = steps[step].beam
    if visits[beam] > number { continue }
    visits[beam] += 1
    if arrives(light, beam, meeting) {
      arrivals.push(step)
      continue
    }

    for next in light.beams[beam].next {
      if light.beams[next].flight.hit is none { continue }
      waiting.push((length + length_at_rest(light, next, meeting), steps.size), (a, b) => a < b)
      steps.push(Step { beam: next, previous: step })
    }
  }

  wanted = arrivals.first_items(number)
  route = route_to(light, steps, try wanted.last(), meeting)
  Found { route, number: wanted.size, has_more: arrivals.size > number }
}

// The search keeps its routes as a tree, so that they share their beginnings.
type Step { beam: Size, previous: Size? }

fn route_to(light: Light, steps: [Step], last: Size, meeting: Size) -> Route {
  var legs = List<Leg>(), at: Size? = last
  while at is some(index) {
    legs.push(leg(light, steps[index].beam, meeting) else panic("a route stays on the table"))
    at = steps[index].previous
  }

  Route { legs: legs.reversed() }
}

// Light that only hits the meeting point's housing hasn't arrived.
fn arrives(light: Light, index: Size, meeting: Size) -> Bool {
  beam = light.beams[index]
  beam.flight.hit == meeting
    and optics.fate(light.layout.mounts[meeting], beam.arrival()) is :goes_on | :detected
}

fn leg(light: Light, index: Size, meeting: Size) -> Leg? {
  beam = light.beams[index]
  mount = try beam.flight.hit
  part = light.layout.mounts[mount].part
  Leg {
    beam: index,
    mount,
    air: lengths.between_holes(beam.ray.heading, beam.flight.steps) + lengths.air_inside(part),
    glass: if mount == meeting { 0 } else { lengths.glass_delay(part, beam.ray.color) },
  }
}

fn length_at_rest(light: Light, index: Size, meeting: Size) -> Int {
  Leg { mount, air, glass, .. } = leg(light, index, meeting) else return 0
  part = light.layout.mounts[mount].part
  air
    + glass
    - if part is :slide(slide) { slide.position.units * lengths.per_slide_step } else { 0 }
}
