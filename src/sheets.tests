import extra/tui
import ./bench { mount, slide, table_with }
import ./drawing
import ./grid { Hole }
import ./light { Light }

data Line {
  name: Text,
  kind: Text,
  column: Int,
  row: Int,
  x_mm: Int,
  y_mm: Int,
  facing_degrees: Text,
  screw_holes: Text,
  settings: Text,
}

Line is csv.Csv

fn lines(layout: Layout) -> List<Line> { csv.decode<Line>(holes_to_csv(layout), ',') }

test "each mount has its position, its angle and its screw holes" {
  expect lines(table_with([mount("T1", 9, 8, 8, slide(50, 12.5)), mount("M1", 1, 18, 13, :mirror)]))
    == [
      Line {
        name: "T1",
        kind: "slide",
        column: 9,
        row: 8,
        x_mm: 200,
        y_mm: 175,
        facing_degrees: "180",
        screw_holes: "(9,8) (11,8) (9,9) (11,9)",
        settings: "at 12.500 of 50 mm",
      },
      Line {
        name: "M1",
        kind: "mirror",
        column: 1,
        row: 18,
        x_mm: 0,
        y_mm: 425,
        facing_degrees: "292.5",
        screw_holes: "(1,18)",
        settings: "",
      },
    ]
}

test "the settings of a source and of a filter end with the bandwidth" {
  layout = table_with([bench.source(), mount("F2", 12, 5, 4, bench.filter_of(3))])
  expect lines(layout).map(line => line.settings)
    == ["A 810 nm, B 810 nm, 10 nm wide", "810 nm, 3 mm thick, 3 nm wide"]
}

test "every mount is listed, and no screw hole is listed twice" (seed: u16) {
  layout = bench.random_table(seed)
  exported = lines(layout)
  expect exported.map(line => line.name) == layout.mounts.map(one => "{one.name}")
  holes = exported.flat_map(line => line.screw_holes.words().map(word => "{word}"))
  expect Set.of(holes).size == holes.size
}

// The holes that are drawn with a mount on them, read off by the picture's own rulers. Only a mount
// has a background at a hole.
fn holes_on_screen(layout: Layout) -> Set<Text> {
  var frame = tui.Frame.new((36, 15))
  drawing.draw(edit frame, Light(layout), drawing.Marks { cursor: Hole { column: 1, row: 1 } })
  lines = frame.text().lines()
  first_x = lines[0].find('1') else panic("the ruler starts at 1")
  var holes = Set<Text>()
  for y, runs in frame.runs() {
    row = lines[y].first_bytes(2).trim().to_int() else continue
    backgrounds = runs.flat_map(run => List.filled(run.text.char_count(), run.style.background))
    for column in 1..=layout.size.columns {
      if backgrounds[first_x + 2 * (column - 1)] is not :usual { holes.add("({column},{row})") }
    }
  }

  holes
}

// Every hole from one screw to the opposite one.
fn holes_under(line: Line) -> List<Text> {
  numbers = line.screw_holes.split_in(ascii_set("(,) ")).filter_map(part => part.to_int())
  var holes = List<Text>()
  for column in numbers[0]..=numbers[numbers.size - 2] {
    for row in numbers[1]..=numbers[numbers.size - 1] { holes.push("({column},{row})") }
  }

  holes
}

test "the exported holes are just those that are drawn with a mount on them" (seed: u16) {
  layout = bench.random_table(seed)
  exported = lines(layout)
  expect Set.of(exported.flat_map(holes_under)) == holes_on_screen(layout)
  for line in exported {
    expect line.screw_holes.contains("({line.column},{line.row})")
    expect (line.x_mm, line.y_mm) == (25 * line.column - 25, 25 * line.row - 25)
  }
}

test "any table's holes have the form of the holes, and not of a scan" (seed: u16) {
  text = holes_to_csv(bench.random_table(seed)).replace("\r\n", each("\r\n", "\n"))
  expect Sheet.holes.is_form_of(text) and not Sheet.scan.is_form_of(text)
}

test "a scan's row is two numbers with three decimals each" {
  (rows, is_own) = each(
    ("", true),
    ("0.000,-404.086\r\n600.000,0.000\n", true),
    ("64.102,-6.867", true),
    ("64.102,-6.867\n\n", false),
    ("64.102,-6.867\r64.105,-6.847\n", false),
    ("64.102\n", false),
    ("64.102,\n", false),
    ("64.102,-6.867,\n", false),
    ("64.102,-6.867 \n", false),
    ("64.102,-6.86\n", false),
    ("64.102,-6.8675\n", false),
    ("64.102,--6.867\n", false),
    ("64.102,.867\n", false),
    ("64.102,1.2e3\n", false),
    ("64,-6.867\n", false),
  )
  expect Sheet.scan.is_form_of("position_mm,b_later_ps\r\n" + rows) == is_own
}

test "a row of the holes is one line of nine cells, whatever the last of them says" {
  (settings, is_own) = each(
    ("", true),
    ("built", true),
    (`"built, 3 ""posts"""`, true),
    ("built, 3 posts", false),
    (`"built`, false),
    ("\"built\nborrow two posts\"", false),
  )
  row = `M1,mirror,3,9,50,200,135,"(3,9)",` + settings
  expect Sheet.holes.is_form_of("{Sheet.holes.first_row()}\n{row}\n") == is_own
}
