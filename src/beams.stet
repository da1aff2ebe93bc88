// Traces all the light on a table.
//
// A beam is one straight stretch, from a mount to the next mount or to the table's edge. Light that
// reaches the same stretch by several routes shares one beam. So tracing is quick, although each
// splitter doubles the routes and a loop makes them endless.
import ./flight { Flight, Occupancy }
import ./grid
import ./layout { Layout }
import ./mounts { Mount }
import ./optics { Ray }

part proofs/beams

// `next` has the index of each beam that this one goes on as.
pub data Beam { ray: Ray, flight: Flight, next: List<Size> }

// The ray as it reaches the end of its flight.
pub fn Beam.arrival(self) -> Ray { Ray { ..@ray, hole: @flight.last } }

// Numbers each different ray in the order that it's found.
type RayNumbers { rays: List<Ray> = [], numbers: Map<Ray, Size> = Map() }
  claim every ray, number in @numbers { number < @rays.size and @rays[number] == ray }
  claim every number, ray in @rays { @numbers.get(ray) == number }

fn RayNumbers.number(edit self, ray: Ray) -> Size {
  claim result < @rays.size and @rays[result] == ray
  claim @rays == old @rays or @rays == old @rays + [ray]

  if @numbers.get(ray) is some(number) { return number }
  @numbers[ray] = @rays.size
  @rays.push(ray)
  @rays.size - 1
}

fn RayNumbers.number_all(edit self, rays: [Ray]) -> List<Size> {
  claim are_numbers_of(result, rays, @rays)
  claim starts_with(@rays, old @rays)

  var numbers = List<Size>()
  for ray in rays { numbers.push(@number(ray)) }

  numbers
}

spec fn are_numbers_of(numbers: [Size], rays: [Ray], all: [Ray]) -> Bool {
  numbers.size == rays.size
    and every i, number in numbers { number < all.size and all[number] == rays[i] }
}

spec fn starts_with(rays: [Ray], earlier: [Ray]) -> Bool {
  earlier.size <= rays.size and every i, ray in earlier { rays[i] == ray }
}

const possible_rays = grid.max_columns * grid.max_rows * 8 * 5

spec fn ray_code(ray: Ray) -> Int {
  (((ray.hole.column - 1) * grid.max_rows + ray.hole.row - 1) * 8 + Int(ray.heading)) * 5
    + Int(ray.color)
}

// Tracing ends because there are only so many rays.
proof fn rays_run_out(found: RayNumbers) {
  claim found.rays.size <= possible_rays

  pigeonhole_in_range(found.rays, ray => ray_code(ray), 0, possible_rays)
}

fn rays_after(layout: Layout, ray: Ray, flight: Flight) -> List<Ray> {
  index = flight.hit else return []
  optics.onward(layout.mounts[index], Ray { ..ray, hole: flight.last })
}

// The beam flies as it should, and goes on as just the rays that leave the mount at its end.
spec fn is_traced(layout: Layout, beam: Beam, rays: [Ray]) -> Bool {
  flight.is_flight_of(layout, beam.ray, beam.flight)
    and are_numbers_of(beam.next, rays_after(layout, beam.ray, beam.flight), rays)
}

spec fn has_photons(rays: [Ray], mount: Mount) -> Bool {
  if optics.photons(mount) is some((a, b)) { rays.has(a) and rays.has(b) } else { true }
}

fn emitted(layout: Layout) -> RayNumbers {
  claim every mount in layout.mounts { has_photons(result.rays, mount) }

  var found = RayNumbers {}
  for mount in layout.mounts {
    (a, b) = optics.photons(mount) else continue
    _ = found.number(a)
    _ = found.number(b)
  }

  found
}

pub spec fn are_distinct(beams: [Beam]) -> Bool {
  every i in 0..beams.size, j in 0..beams.size { i == j or beams[i].ray != beams[j].ray }
}

pub fn trace_all(layout: Layout) -> List<Beam> {
  claim terminates
  claim are_distinct(result)
  claim every mount in layout.mounts { has_photons(result.map(beam => beam.ray), mount) }
  claim every beam in result { is_traced(layout, beam, result.map(each => each.ray)) }

  occupancy = Occupancy(layout)
  var found = emitted(layout), beams = List<Beam>()
  while beams.size < found.rays.size {
    // A ray's number is its beam's index, and the rays past the last beam are still to be flown.
    invariant beams.size <= found.rays.size
    invariant every i, beam in beams { beam.ray == found.rays[i] }
    invariant every beam in beams { is_traced(layout, beam, found.rays) }
    decreases possible_rays - beams.size

    proof rays_run_out(found)

    ray = found.rays[beams.size]
    flight = occupancy.fly(ray)
    beams.push(Beam { ray, flight, next: found.number_all(rays_after(layout, ray, flight)) })
  }

  prove beams.map(beam => beam.ray) == found.rays
  beams
}

// Moving a slide changes no beam, nor the order in which they're found.
pub proof fn slides_move_no_beam(one: Layout, other: Layout) {
  require one.is_like(other), trace_all(one) returns _, trace_all(other) returns _
  claim trace_all(one) == trace_all(other)

  prove trace_all.given(one).reaches(0) and trace_all.given(other).reaches(0)
  prove emitted(one) returns _
  prove emitted(other) returns _

  emitted_in_step(one, other, one.mounts.size)
  prove identical(emitted(one), emitted(other))
  traced_in_step(one, other, min(trace_all.given(one).passes(), trace_all.given(other).passes()))
}
