test "a heading's step points along its angle" {
  heading = each(Heading.all)
  radians = (F64(heading.angle()) * 22.5).to_radians()
  expect F64(heading.across) == radians.cos().round() and F64(heading.up) == radians.sin().round()
  expect heading_at(heading.angle() + each(-16, 0, 16)) == heading
}

expect [degrees(0), degrees(1), degrees(6), degrees(15)] == ["0", "22.5", "135", "337.5"]

test "a step stops at the table's edge" {
  size = TableSize { columns: 3, rows: 2 }
  expect size.step(Hole { column: 2, row: 1 }, :northeast) == Hole { column: 3, row: 2 }
  expect size.step(Hole { column: 3, row: 2 }, each(Heading.east, :north, :southeast)) is none
  expect size.step(Hole { column: 1, row: 1 }, each(Heading.west, :south, :northwest)) is none
}

test "areas that only touch don't overlap" {
  area = Area { left: 2, right: 3, front: 2, back: 3 }
  expect area.overlaps(Area { left: 3, right: 5, front: 1, back: 2 })
  expect not area.overlaps(Area { left: 4, right: 5, front: 2, back: 3 })
  expect not area.overlaps(Area { left: 2, right: 3, front: 1, back: 1 })
}
