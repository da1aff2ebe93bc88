// The routes that a photon can take from its source to a meeting point, and their lengths.
import ./lengths
import ./light { Light }
import ./optics { Ray }
import ./search { Stretch }

part proofs/routes

// One beam, and the way through the mount at its end. Lengths are in nanometers.
pub data Leg { beam: Size, mount: Size, air: Int, glass: Int }

// It ends at the center of the meeting point, which is halfway through a splitter's glass.
pub data Route { legs: List<Leg> }

pub fn Route.air(self) -> Int { @legs.sum(leg => leg.air) }
pub fn Route.glass(self) -> Int { @legs.sum(leg => leg.glass) }

pub fn Route.length(self) -> Int {
  claim result == @total()

  @air() + @glass()
}

pub spec fn Route.total(self) -> Int { @legs.sum(leg => leg.air + leg.glass) }
pub spec fn Route.beams(self) -> [Size] { @legs.map(leg => leg.beam) }

// How many times it goes through a mount.
pub fn Route.passes(self, mount: Size) -> Size { @legs.count(leg => leg.mount == mount) }

// The light as it reaches the meeting point.
pub fn Route.arrival(self, light: Light) -> Ray {
  light.beams[@legs[@legs.size - 1].beam].arrival()
}

// A route, with its place among the photon's routes, counting from 1.
pub data Found { route: Route, number: Int, has_more: Bool }

// Light can go along these beams from where the photon starts, and the last is the first of them
// that arrives.
pub spec fn is_way(light: Light, photon: Ray, meeting: Size, way: [Size]) -> Bool {
  way.size > 0
    and light.is_walk(way)
    and light.beams[way[0]].ray == photon
    and every i, beam in way { arrives(light, beam, meeting) == (i == way.size - 1) }
}

// The leg has all of its beam's air, and all the air and glass that the light goes through in the
// mount at its end. At the meeting point, that's as far as the center.
spec fn is_measured(light: Light, meeting: Size, leg: Leg) -> Bool {
  beam = light.beams.get(leg.beam) else return false
  part = light.layout.mounts.get(leg.mount)?.part else return false
  per_step = if beam.ray.heading.is_diagonal() { 35_355_339 } else { 25_000_000 }
  in_slide = if part is :slide(slide) { 25_000_000 + 2 * slide.position.units * 1000 } else { 0 }
  delay = lengths.glass_delay(part, beam.ray.color)
  beam.flight.hit == leg.mount
    and leg.air == beam.flight.steps * per_step + in_slide
    and leg.glass == if leg.mount == meeting { delay / 2 } else { delay }
}

pub spec fn is_route(light: Light, photon: Ray, meeting: Size, route: Route) -> Bool {
  is_way(light, photon, meeting, route.beams())
    and every leg in route.legs { is_measured(light, meeting, leg) }
}

// The route with this number, or the last one if there are fewer, or none if the photon doesn't
// reach `meeting`.
//
// Routes are numbered from the shortest, with every slide at 0. Otherwise moving a slide to match
// two routes could give their numbers to others.
pub fn find(light: Light, photon: Ray, meeting: Size, number: Int) -> Found? {
  require number >= 1, meeting < light.layout.mounts.size
  claim if result is some(found) {
    is_route(light, photon, meeting, found.route)
      and (found.number == number or (1 <= found.number < number and not found.has_more))
  }

  claim if result is none {
    every way: List<Size> { not is_way(light, photon, meeting, way) }
  }

  first = light.beams.find_where(beam => beam.ray == photon) else panic("every photon is traced")
  stretches = stretches_of(light, meeting)
  prove every way: List<Size> {
    is_way(light, photon, meeting, way) == search.is_way(light.beams, stretches, first, way)
  }

  way = try search.find_way(light.beams, stretches, first, number)
  legs = way.beams.map(beam => leg(light, beam, meeting) else panic("a route stays on the table"))
  Found { route: Route { legs }, number: way.number, has_more: way.has_more }
}

fn stretches_of(light: Light, meeting: Size) -> List<Stretch> {
  List.filled_by(light.beams.size, index => Stretch {
    length: length_at_rest(light, index, meeting),
    arrives: arrives(light, index, meeting),
  })
}

// Light that only hits the meeting point's housing hasn't arrived.
fn arrives(light: Light, index: Size, meeting: Size) -> Bool {
  beam = light.beams[index]
  beam.flight.hit == meeting
    and optics.fate(light.layout.mounts[meeting], beam.arrival()) is :goes_on | :detected
}

fn leg(light: Light, index: Size, meeting: Size) -> Leg? {
  claim if result is some(measured) {
    measured.beam == index and is_measured(light, meeting, measured)
  }

  beam = light.beams[index]
  mount = try beam.flight.hit
  part = light.layout.mounts[mount].part
  delay = lengths.glass_delay(part, beam.ray.color)
  Leg {
    beam: index,
    mount,
    air: lengths.between_holes(beam.ray.heading, beam.flight.steps) + lengths.air_inside(part),
    glass: if mount == meeting { delay / 2 } else { delay },
  }
}

fn length_at_rest(light: Light, index: Size, meeting: Size) -> Int {
  Leg { mount, air, glass, .. } = leg(light, index, meeting) else return 0
  part = light.layout.mounts[mount].part
  air
    + glass
    - if part is :slide(slide) { slide.position.units * lengths.path_per_micrometer } else { 0 }
}

// The same beams under the same number, once the slide at `index` has gone back by `micrometers`.
// The route is longer by twice that for each time that it goes through the slide.
pub spec fn is_lengthened(before: Found?, after: Found?, index: Size, micrometers: Int) -> Bool {
  (some(one), some(other)) = (before, after) else return before is none and after is none
  one.number == other.number
    and one.has_more == other.has_more
    and one.route.beams() == other.route.beams()
    and other.route.passes(index) == one.route.passes(index)
    and other.route.total() == one.route.total() + one.route.passes(index) * 2 * micrometers * 1000
}

// What matching takes a slide to do is what tracing the table again finds.
pub proof fn slide_adds_twice_its_move(
  before: Light,
  after: Light,
  index: Size,
  micrometers: Int,
  photon: Ray,
  meeting: Size,
  number: Int,
) {
  require after.layout.is_slid_from(before.layout, index, micrometers)
  require number >= 1, meeting < before.layout.mounts.size
  require find(before, photon, meeting, number) returns _,
    find(after, photon, meeting, number) returns _
  claim is_lengthened(
    find(before, photon, meeting, number),
    find(after, photon, meeting, number),
    index,
    micrometers,
  )

  light.slides_move_no_light(before, after)
  slides_change_no_stretch(before, after, meeting)
  if (find(before, photon, meeting, number), find(after, photon, meeting, number))
      is (some(one), some(other)) {
    prove one.route.beams() == other.route.beams()

    // Only the legs that end on the slide are longer.
    prove every i, leg in one.route.legs {
      is_longer_leg(leg, other.route.legs[i], index, micrometers)
    }

    legs_add_up(one.route.legs, other.route.legs, index, micrometers)
  }
}
