import ./bench { cube, mount, table_with }
import ./mounts { Filter, Mount }

// Photon A enters BS1 on 6,10, and leaves it to the east and to the north. Returns the names along
// each way.
fn ways(others: [Mount]) -> List<Text>? {
  layout = table_with([bench.source(), mount("BS1", 6, 10, 6, cube)] + others)
  (one, other) = try find(Light(layout), 0)
  [one, other].map(
    way => (way.mounts + [way.detector]).map(at => "{layout.mounts[at].name}").join(" ")
  )
}

fn east() -> Mount { mount("D1", 12, 10, 8, :detector) }
fn north() -> Mount { mount("D2", 6, 14, 12, :detector) }

test "the detectors come in the order that they were placed" {
  expect ways([east(), north()]) == ["D1", "D2"] and ways([north(), east()]) == ["D2", "D1"]
}

test "the light is followed through filters, mirrors and slides" {
  expect ways([
    north(),
    mount("F1", 7, 10, 0, bench.filter_of(3)),
    mount("T1", 12, 9, 8, bench.slide(50, 0)),
    mount("M1", 9, 9, 14, :mirror),
    mount("D1", 9, 5, 4, :detector),
  ]) == ["D2", "F1 T1 M1 D1"]
}

test "light that's lost, stopped or split again has no detector of its own" {
  in_the_way = each(
    mount("K1", 9, 10, 0, :block),
    mount("F1", 9, 10, 0, :filter(Filter { passes: :red, thickness: 3 })),
    mount("D3", 9, 10, 0, :detector),  // from behind
    mount("M1", 9, 10, 6, :mirror),    // off the table
    mount("M1", 9, 10, 8, :mirror),    // back into BS1
    mount("BS2", 9, 10, 6, cube),
  )
  expect ways([east(), north(), in_the_way]) is none
}

test "one detector can't count both ways out" {
  mirrors = [mount("M1", 9, 10, 6, :mirror), mount("M2", 6, 13, 14, :mirror)]
  expect ways(mirrors + [mount("D1", 9, 13, 10, :detector)]) is none
  expect ways(mirrors + [mount("D1", 10, 13, 8, :detector), mount("D2", 9, 14, 12, :detector)])
    == ["M2 D1", "M1 D2"]
}
