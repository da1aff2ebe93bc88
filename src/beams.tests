import ./bench { mount, source, table_with }
import ./mounts { Filter, Source }

// Where each beam starts and ends.
fn stretches(mounts: [Mount]) -> List<Text> {
  trace_all(table_with(mounts)).map(beam => {
    end = if beam.flight.hit is some(index) { "{mounts[index].name}" } else { "edge" }
    "{beam.ray.hole} {end}"
  })
}

expect stretches([mount("M1", 5, 5, 0, :mirror)]).is_empty()
expect stretches([source()]) == ["3,10 edge", "3,9 edge"]

test "a mirror that faces a source sends the beam back into it" {
  expect stretches([source(), mount("M1", 8, 10, 8, :mirror)]) == ["3,10 M1", "3,9 edge", "8,10 S1"]
}

test "a filter stops one color and passes the other" {
  filter = mounts.Part.filter(Filter { passes: :green, thickness: 1 })
  expect stretches([
    mount("S1", 3, 10, 0, :source(Source { a: :red, b: :green })),
    mount("F1", 5, 10, 0, filter),
    mount("F2", 5, 9, 0, filter),
  ]) == ["3,10 F1", "3,9 F2", "5,9 edge"]
}

test "two routes share the beams that come after they join" {
  beams = trace_all(table_with(bench.mach_zehnder()))
  joining = beams.filter(beam => beam.flight.hit == 4)
  expect beams.size == 8 and joining.size == 2
  expect joining[0].next == joining[1].next.reversed()
}

test "a ring is traced once" {
  expect stretches(bench.ring())
    == ["3,10 BS1", "3,9 edge", "6,10 M1", "6,10 edge", "9,10 M2", "9,13 M3", "6,13 BS1"]
}
