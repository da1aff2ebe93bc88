import ./bench { mount, table_with }
import ./layout { Layout }

fn picture_of(layout: Layout, cursor: Hole, size: (Int, Int)) -> Text {
  var frame = Frame.new(size)
  draw(edit frame, Light(layout), Marks { cursor })
  frame.text()
}

test "a ring is drawn with its names, its loop and the beams that leave the table" {
  lines = picture_of(table_with(bench.ring()), Hole { column: 12, row: 12 }, (54, 21)).lines()
  expect lines[0] == "     1       5         10  12    15        20"
  expect lines[6..12] == [
    "14 │ · · · · · M3· · M2· · · · · · · · · · · · · · · │",
    "13 │ · · · · · ◤ ─←──◥ · · · · · · · · · · · · · · · │",
    "12 │ · · · · · ↓ · · │ · · + · · · · · · · · · · · · │",
    "11 │ · S1· · · │BS1· ↑ · · · · · · · · · · · · · · · │",
    "10 │ · ░░A→─→──\u{2572}∞─→──◢ M1· · · · · · · · · · · · · · │",
    " 9 │ · ░░B→────┼───────────────→─────────────────────!",
  ]
  expect lines[20] == "   └───────────!─────────────────────────────────────┘"
}

test "a slide's mirrors are drawn where they stand" {
  layout = table_with([mount("T1", 2, 1, 8, bench.slide(75, 45))])
  lines = picture_of(layout, Hole { column: 12, row: 12 }, (54, 21)).lines()
  expect lines[18].starts_with(" 2 │ · ════◥ ══·") and lines[19].starts_with(" 1 │ · ════◢ ══·")
}

test "the table is drawn twice as large where there's room" {
  text = picture_of(table_with([bench.source()]), Hole { column: 1, row: 1 }, (100, 38))
  expect text.contains("10 │ ·   ░░  A→──")
}

test "the cursor stays in sight on a table that's larger than the screen" {
  layout = Layout(TableSize { columns: 240, rows: 80 })
  cursor = Hole { column: each(1, 120, 240), row: each(1, 40, 80) }
  lines = picture_of(layout, cursor, (54, 21)).lines()
  expect lines.any(line => line.contains("+") and line.trim_start().starts_with("{cursor.row} "))
}

test "any table can be drawn on any screen" (seed: u16, columns: u8, rows: u8) {
  text = picture_of(bench.random_table(seed), Hole { column: 14, row: 1 }, (columns, rows))
  expect text.lines().size <= rows
}
