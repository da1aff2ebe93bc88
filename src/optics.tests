import ./bench { cube, mount, slide }
import ./grid { Angle }
import ./mounts { Filter, Glass, Part, Source }

fn at_5_5(angle: Angle, part: Part) -> Mount { mount("X", 5, 5, angle, part) }

fn ray(heading: Heading, color: Color = :red) -> Ray {
  Ray { hole: Hole { column: 5, row: 5 }, heading, color }
}

fn vector(angle: Angle) -> (F64, F64) {
  radians = (F64(angle) * 22.5).to_radians()
  (radians.cos(), radians.sin())
}

test "a mirror follows the law of reflection, and only on its face" {
  (angle, heading) = (each(0..16), each(Heading.all))
  (normal_x, normal_y) = vector(angle)
  (x, y) = vector(heading.angle())
  dot = x * normal_x + y * normal_y
  rays = onward(at_5_5(angle, :mirror), ray(heading))
  if dot > -0.01 {
    expect rays.is_empty() and fate(at_5_5(angle, :mirror), ray(heading)) == :misses_optic
  } else {
    expect rays.size == 1
    (out_x, out_y) = vector(rays[0].heading.angle())
    expect (out_x - (x - 2.0 * dot * normal_x)).abs() < 1e-9
    expect (out_y - (y - 2.0 * dot * normal_y)).abs() < 1e-9
  }
}

test "a splitter passes and reflects a beam on any of its four faces" {
  splitter = at_5_5(6, cube)
  expect onward(splitter, ray(:east)) == [ray(:east), ray(:north)]
  expect onward(splitter, ray(:north)) == [ray(:north), ray(:east)]
  expect onward(splitter, ray(:west)) == [ray(:west), ray(:south)]
  expect onward(splitter, ray(:south)) == [ray(:south), ray(:west)]
  expect fate(splitter, ray(each(Heading.northeast, :northwest))) == :misses_optic
}

test "a filter passes its own color, from either side" {
  filter = at_5_5(0, :filter(Filter { passes: :red, thickness: 3 }))
  heading = each(Heading.east, :west)
  expect onward(filter, ray(heading)) == [ray(heading)]
  expect fate(filter, ray(heading, :green)) == :filtered_out
  expect fate(filter, ray(:north)) == :misses_optic
}

test "glass passes a beam that's square on it" {
  glass = at_5_5(2, :glass(Glass { thickness: 5 }))
  expect Heading.all.filter(heading => onward(glass, ray(heading)) == [ray(heading)])
    == [:northeast, :southwest]
}

test "a slide sends a beam back from its other front hole" {
  stage = at_5_5(8, slide(50, 10))
  beside = Hole { column: 5, row: 6 }
  expect onward(stage, ray(:east)) == [Ray { ..ray(:west), hole: beside }]
  expect onward(stage, Ray { ..ray(:east), hole: beside }) == [ray(:west)]
  expect fate(stage, ray(each(Heading.north, :northeast, :west))) == :misses_optic
}

test "a detector sees 45 degrees to each side, and a block stops everything" {
  expect Heading.all.filter(heading => fate(at_5_5(0, :detector), ray(heading)) == :detected)
    == [:northwest, :west, :southwest]
  expect fate(at_5_5(0, :block), ray(each(Heading.all))) == :blocked
}

test "a source's photons leave side by side, from its two front holes" {
  source = at_5_5(each(0, 4, 8, 12), :source(Source { a: :red, b: :green }))
  (a, b) = photons(source) else panic("it's a source")
  expect a == ray(source.facing(), :red) and b.heading == a.heading and b.color == :green
  expect b.hole != a.hole and source.area().covers(b.hole.column, b.hole.row)
  expect not source.area().covers(b.hole.column + b.heading.across, b.hole.row + b.heading.up)
}
