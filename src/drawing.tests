import ./bench { mount, table_with }
import ./grid { Heading }
import ./layout { Layout }
import ./optics { Ray }

fn picture_of(layout: Layout, cursor: Hole, size: (Int, Int)) -> Text {
  var frame = Frame.new(size)
  draw(edit frame, Light(layout), Marks { cursor })
  frame.text()
}

test "a ring is drawn with its names, its loop and the beams that leave the table" {
  lines = picture_of(table_with(bench.ring()), Hole { column: 12, row: 12 }, (54, 21)).lines()
  expect lines[0] == "     1       5         10  12    15        20"
  expect lines[6..12] == [
    "14 │ · · · · · M3· · M2· · · · · · · · · · · · · · · │",
    "13 │ · · · · · ◤ ─←──◥ · · · · · · · · · · · · · · · │",
    "12 │ · · · · · ↓ · · │ · · + · · · · · · · · · · · · │",
    "11 │ · S1· · · │BS1· ↑ · · · · · · · · · · · · · · · │",
    "10 │ · ░░A→─→──\u{2572}∞─→──◢ M1· · · · · · · · · · · · · · │",
    " 9 │ · ░░B→────┼───────────────→─────────────────────!",
  ]
  expect lines[20] == "   └───────────!─────────────────────────────────────┘"
}

test "a slide's mirrors are drawn where they stand" {
  layout = table_with([mount("T1", 2, 1, 8, bench.slide(75, 45))])
  lines = picture_of(layout, Hole { column: 12, row: 12 }, (54, 21)).lines()
  expect lines[18].starts_with(" 2 │ · ════◥ ══·") and lines[19].starts_with(" 1 │ · ════◢ ══·")
}

test "the table is drawn twice as large where there's room" {
  text = picture_of(table_with([bench.source()]), Hole { column: 1, row: 1 }, (100, 38))
  expect text.contains("10 │ ·   ░░  A→──")
}

test "the cursor stays in sight on a table that's larger than the screen" {
  layout = Layout(TableSize { columns: 240, rows: 80 })
  cursor = Hole { column: each(1, 120, 240), row: each(1, 40, 80) }
  lines = picture_of(layout, cursor, (54, 21)).lines()
  expect lines.any(line => line.contains("+") and line.trim_start().starts_with("{cursor.row} "))
}

test "any table can be drawn on any screen" (seed: u16, columns: u8, rows: u8) {
  text = picture_of(bench.random_table(seed), Hole { column: 14, row: 1 }, (columns, rows))
  expect text.lines().size <= rows
}

test "a beam is flagged on the border, whichever way it leaves the table" {
  // The border stands where columns 0 and 25, and rows 0 and 19, would be.
  (angle, column, row) =
    each((5, 17, 19), (6, 8, 19), (7, 0, 18), (9, 0, 2), (10, 8, 0), (11, 18, 0))
  layout =
    table_with([bench.source(), mount("K1", 4, 9, 0, :block), mount("M1", 8, 10, angle, :mirror)])
  expect places_of('!', picture_of(layout, Hole { column: 1, row: 1 }, (54, 21)))
    == [(3 + 2 * column, 20 - row)]
}

// The column and line of each.
fn places_of(wanted: Char, picture: Str) -> List<(Int, Int)> {
  var places = List<(Int, Int)>()
  for y, line in picture.lines() {
    for x, char in line.char_list() {
      if char == wanted { places.push((x, y)) }
    }
  }

  places
}

test "every beam that leaves the table or closes a loop has its flag, and nothing else has one" {
  zoom = each(1, 2)
  var diagonal_exits = 0, loops = 0
  for seed in 0..150 {
    layout = bench.random_table(seed)
    light = Light(layout)
    var edge_flags = Set<(Int, Int)>(), loop_flags = Set<(Int, Int)>()
    for index, beam in light.beams {
      (x, y) =
        (5 + 2 * zoom * (beam.flight.last.column - 1), 2 + zoom * (12 - beam.flight.last.row))
      if beam.flight.hit is none {
        edge_flags.add((x + 2 * beam.ray.heading.across, y - beam.ray.heading.up))
        if beam.ray.heading.is_diagonal() { diagonal_exits += 1 }
      } else if light.end(index) is :closes_loop(_) {
        loop_flags.add((x + 1, y))
        loops += 1
      }
    }

    picture = picture_of(layout, Hole { column: 1, row: 1 }, (36 * zoom, 15 * zoom))
    expect Set.of(places_of('!', picture)) == edge_flags
    expect Set.of(places_of('∞', picture)) == loop_flags
    expect edge_flags.keys()
      .all(((x, y)) => x == 3 or x == 7 + 26 * zoom or y == 1 or y == 3 + 11 * zoom)
  }

  expect diagonal_exits > 50 and loops > 20
}

// The character at each hole of a table that's drawn small and whole, with its style.
fn holes_of(light: Light, marks: Marks) -> Map<Hole, (Char, Style)> {
  size = light.layout.size
  var frame = Frame.new((2 * size.columns + 6, size.rows + 3))
  draw(edit frame, light, marks)
  var holes = Map<Hole, (Char, Style)>()
  for y, runs in frame.runs()[2..size.rows + 2] {
    cells = runs.flat_map(run => run.text.char_list().map(char => (char, run.style)))
    for column in 1..=size.columns {
      holes[Hole { column, row: size.rows - y }] = cells[3 + 2 * column]
    }
  }

  holes
}

table strokes(heading: Heading) -> Str {
  :east or :west           => "─"
  :north or :south         => "│"
  :northeast or :southwest => "\u{2571}"
  :northwest or :southeast => "\u{2572}"
}

test "a beam is drawn over just the holes that it crosses, along its way and in its color" {
  var diagonals = 0
  for seed in 0..100 {
    light = Light(bench.random_table(seed))
    var crossing = Map<Hole, List<Ray>>()
    for beam in light.beams {
      var hole = beam.ray.hole
      for _ in 0..beam.flight.steps {
        hole = light.layout.size.step(hole, beam.ray.heading) else panic("it's over the table")
        crossing.get_or_insert(hole, []).push(beam.ray)
      }
    }

    // The cursor is on the source.
    for hole, (char, style) in holes_of(light, Marks { cursor: Hole { column: 5, row: 7 } }) {
      if light.layout.find_at(hole) is not none { continue }
      match crossing.get(hole) else [] {
        [] => expect char is '·' | 'A'..='Z' | '0'..='9'
        [ray] => {
          expect "{char}" == strokes(ray.heading) or "{char}" == ray.heading.arrow
          expect style.color == glyphs.ink(ray.color)
          if ray.heading.is_diagonal() { diagonals += 1 }
        }
        else => expect char != '·'
      }
    }
  }

  expect diagonals > 100
}

test "no two colors, and no two ways that a mirror can face, look the same" {
  expect Color.all.all(one => Color.all.count(other => glyphs.ink(one) == glyphs.ink(other)) == 1)
  faces = List.filled_by(16, angle => glyphs.mount_at(mount("M1", 1, 1, angle, :mirror), 0, true).0)
  expect Set.of(faces).size == 16

  // A face is upright when the mirror looks along a row.
  for angle in [1, 7, 9, 15] { expect faces[angle].ends_with("|") }
}

test "the rulers give the cursor's hole, however far the table has scrolled" {
  cursor = Hole { column: each(1, 33, 122, 236), row: each(1, 40, 80) }
  picture = picture_of(Layout(TableSize { columns: 240, rows: 80 }), cursor, (54, 21))
  [(x, y)] = places_of('+', picture) else panic("there's one cursor")
  expect picture.lines()[0][x..].starts_with("{cursor.column}")
  expect picture.lines()[y].words().first() == "{cursor.row}"
}

test "the longest name is drawn whole" {
  layout = table_with([mount("Delay_arm-12", each(1, 12, 24), each(1, 18), 0, :block)])
  expect picture_of(layout, Hole { column: 5, row: 5 }, (54, 21)).contains("Delay_arm-12")
}

test "column 25 isn't numbered 2 at the edge of the screen" {
  layout = Layout(TableSize { columns: 48, rows: 36 })
  lines = picture_of(layout, Hole { column: 3, row: 18 }, (54, 21)).lines()
  expect lines[0].words().list() == ["1", "3", "5", "10", "15", "20"]
}

test "each number on the ruler is that of the column below it" (cursor: Hole, extra_width: u8) {
  layout = Layout(TableSize { columns: 240, rows: 80 })
  picture = picture_of(layout, cursor, (12 + Int(extra_width), 21))
  [(cursor_x, _)] = places_of('+', picture) else panic("there's one cursor")
  ruler = picture.lines()[0]
  var x = 0
  for number in ruler.split(' ') {
    if not number.is_empty() { expect number == "{cursor.column + (x - cursor_x) / 2}" }
    x += number.size + 1
  }

  expect ruler.words().has("{cursor.column}")
}
