import ./bench { mount, slide, table_with }

data Line {
  name: Text,
  kind: Text,
  column: Int,
  row: Int,
  x_mm: Int,
  y_mm: Int,
  facing_degrees: Text,
  screw_holes: Text,
  settings: Text,
}

Line is csv.Csv

fn lines(layout: Layout) -> List<Line> { csv.decode<Line>(to_csv(layout), ',') }

test "each mount has its position, its angle and its screw holes" {
  expect lines(table_with([mount("T1", 9, 8, 8, slide(50, 12.5)), mount("M1", 1, 18, 13, :mirror)]))
    == [
      Line {
        name: "T1",
        kind: "slide",
        column: 9,
        row: 8,
        x_mm: 200,
        y_mm: 175,
        facing_degrees: "180",
        screw_holes: "(9,8) (11,8) (9,9) (11,9)",
        settings: "at 12.500 of 50 mm",
      },
      Line {
        name: "M1",
        kind: "mirror",
        column: 1,
        row: 18,
        x_mm: 0,
        y_mm: 425,
        facing_degrees: "292.5",
        screw_holes: "(1,18)",
        settings: "",
      },
    ]
}

test "every mount is listed, and no screw hole is listed twice" (seed: u16) {
  layout = bench.random_table(seed)
  exported = lines(layout)
  expect exported.map(line => line.name) == layout.mounts.map(one => "{one.name}")
  holes = exported.flat_map(line => line.screw_holes.words().map(word => "{word}"))
  expect Set.of(holes).size == holes.size
}
