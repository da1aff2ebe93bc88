import ./bench { mount, slide, table_with }
import ./layout { Layout }
import ./mounts { Filter, Glass, Mount }

fn photon_a(layout: Layout) -> Ray { (optics.photons(layout.mounts[0]) else panic("no source")).0 }

// Photon A's route to the last mount.
fn route_of_a(mounts: [Mount], number: Int = 1) -> Found? {
  layout = table_with(mounts)
  find(Light(layout), photon_a(layout), mounts.size - 1, number)
}

test "a route counts its air, and the delay in each piece of glass" {
  found = route_of_a([
    bench.source(),
    mount("G1", 4, 10, 0, :glass(Glass { thickness: 20 })),
    mount("F1", 5, 10, 0, :filter(Filter { passes: :infrared, thickness: 2 })),
    mount("BS1", 6, 10, 6, bench.cube),
    mount("M1", 6, 12, 15, :mirror),
    mount("D1", 9, 15, 10, :detector),
  ]) else panic("it arrives")
  expect found.route.air() == 5 * 25_000_000 + 3 * 35_355_339
  expect found.route.glass() == 32 * 526_265
  expect found.number == 1 and not found.has_more
}

test "a slide adds its width, and twice its position" {
  found = route_of_a([
    bench.source(),
    mount("T1", 9, 10, 8, slide(50, 12.5)),
    mount("D1", 6, 11, 0, :detector),
  ]) else panic("it arrives")
  expect found.route.length() == (150 + 25 + 25 + 75) * 1_000_000 and found.route.passes(1) == 1
}

test "light on a detector's housing hasn't arrived" {
  expect route_of_a([bench.source(), mount("D1", 6, 10, 0, :detector)]) is none
}

test "each lap of a ring is another route" {
  number = each(1, 2, 500)
  found =
    route_of_a(bench.ring() + [mount("D1", 6, 8, 4, :detector)], number) else panic("it arrives")
  expect found.route.air() == (125 + 300 * (number - 1)) * 1_000_000
  expect found.route.glass() == number * 5_262_650 and found.has_more
}

test "past the last route, it gives the last" {
  found = route_of_a(bench.mach_zehnder(), 7) else panic("it arrives")
  expect found.number == 2 and not found.has_more
}

// A plain version: walks a hole at a time down every branch, and gives each arrival's air and
// thickness of glass in millimeters, with the slides at 0.
fn walk(
  layout: Layout,
  ray: Ray,
  meeting: Size,
  air: F64,
  glass: F64,
  edit found: List<(F64, F64)>,
) {
  hole = layout.size.step(ray.hole, ray.heading) else return
  here = Ray { ..ray, hole }
  flown = air + 25.0 * F64(ray.heading.across.abs() + ray.heading.up.abs()).sqrt()
  if flown + glass > walk_limit { return }
  index = layout.find_at(hole) else return walk(layout, here, meeting, flown, glass, edit found)
  for next in optics.onward(layout.mounts[index], here) {
    (more_air, micrometers) = match layout.mounts[index].part {
      :slide(_) => (25.0, 0)
      :splitter(block) | :glass(block) => (0.0, block.thickness.units)
      :filter(filter) => (0.0, filter.thickness.units)
      else => (0.0, 0)
    }

    excess = if ray.color is :red { 0.536742 } else { 0.526265 }
    delay = F64(micrometers) / 1000.0 * excess
    if index == meeting { return found.push((flown, glass + delay / 2.0)) }
    walk(layout, next, meeting, flown + more_air, glass + delay, edit found)
  }
}

const walk_limit = 700.0

test "the routes are those that a plain walk finds, in order of length" {
  var compared = 0
  for seed in 0..600 {
    layout = bench.random_table(seed)
    meeting = layout.mounts.find_last_where(one => one.part is :splitter(_)) else continue
    var walked = List<(F64, F64)>()
    walk(layout, photon_a(layout), meeting, 0.0, 0.0, edit walked)
    walked.sort_by(((air, glass)) => air + glass)

    light = Light(layout)
    for index, (air, glass) in walked.first_items(8) {
      found = find(light, photon_a(layout), meeting, index + 1) else panic("it arrives")
      expect found.number == index + 1 and (found.has_more or index + 1 == walked.size)
      expect (millimeters_at_rest(layout, found.route) - air - glass).abs() < 1e-4
      compared += 1
    }

    if find(light, photon_a(layout), meeting, walked.size + 1) is some(extra) {
      expect extra.number == walked.size or millimeters_at_rest(layout, extra.route) > walk_limit
    }
  }

  expect compared > 300
}

fn millimeters_at_rest(layout: Layout, route: Route) -> F64 {
  extended = route.legs.sum(leg => if layout.mounts[leg.mount].part is :slide(stage) {
    stage.position.units
  } else {
    0
  })

  F64(route.length()) / 1e6 - 2.0 * F64(extended) / 1000.0
}
