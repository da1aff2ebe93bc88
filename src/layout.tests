import ./bench { cube_of, mount, pair, slide, table_with }

test "a mount is refused on any hole that another covers" {
  var layout = table_with([mount("T1", 5, 5, 8, slide(50, 0))])
  expect layout.add(mount("M1", each(5, 6, 7), each(5, 6), 0, :mirror)) fails :overlaps("T1")
  layout.add(mount("M1", each(4, 8), 5, 0, :mirror))
  expect layout.mounts.size == 2
}

test "two slides can't cross, even if their screws are in different holes" {
  var layout = table_with([mount("T1", 2, 5, 8, slide(150, 0))])
  expect layout.add(mount("T2", 4, 8, 4, slide(150, 0))) fails :overlaps("T1")
}

test "a mount can't hang over an edge" {
  var layout = table_with([])
  expect layout.add(mount("S1", 1, 5, 0, pair)) fails :off_table
  expect layout.add(mount("S1", 5, 18, 8, pair)) fails :off_table
  expect layout.add(mount("M1", 25, 1, 0, :mirror)) fails :off_table
}

// Tries both orders, which have to agree.
fn fit_together(one: Mount, other: Mount) -> Bool {
  fits = table_with([one]).refusal(other, none) is none
  expect (table_with([other]).refusal(one, none) is none) == fits
  fits
}

test "a large cube that faces along the grid needs the four holes beside it, and no others" {
  (thickness, angle) = (each(mounts.Mm.units(17_677), 17.678, 25), each(0..8) * 2)
  cube = mount("BS1", 9, 9, angle, cube_of(thickness))
  has_corners_out = thickness > 17.677 and angle is 0 | 4 | 8 | 12
  needed: List<(Int, Int)> = if has_corners_out {
    [(9, 9), (8, 9), (10, 9), (9, 8), (9, 10)]
  } else {
    [(9, 9)]
  }

  part = each(mounts.Part.mirror, pair, slide(50, 0), cube_of(thickness))
  for column in 5..=13 {
    for row in 5..=13 {
      other = mount("X", column, row, angle - angle % part.kind().turn_step, part)
      expect fit_together(cube, other) == not needed.any(((c, r)) => other.area().covers(c, r))
    }
  }

  for column in 1..=24 {
    for row in 1..=18 {
      is_outermost = column is 1 | 24 or row is 1 | 18
      expect table_with([]).refusal(Mount { ..cube, hole: Hole { column, row } }, none)
        == if has_corners_out and is_outermost { some(Refusal.off_table) } else { none }
    }
  }
}

test "a mount may move onto holes that it's leaving, but not take another's name" {
  var layout = table_with([mount("S1", 5, 5, 0, pair), mount("M1", 9, 9, 0, :mirror)])
  layout.replace(0, mount("S1", 6, 5, 0, pair))
  expect layout.find_at(Hole { column: 6, row: 4 }) == 0
  expect layout.find_at(Hole { column: 4, row: 4 }) is none
  expect layout.replace(0, mount("M1", 6, 5, 0, pair)) fails :name_taken("M1")
}

test "a removed mount frees its hole and its name" {
  var layout = table_with([mount("M1", 1, 1, 0, :mirror), mount("M2", 2, 1, 0, :mirror)])
  expect layout.free_name(:mirror) == "M3" and layout.free_name(:splitter) == "BS1"
  layout.remove(0)
  expect layout.free_name(:mirror) == "M1" and layout.find_at(Hole { column: 1, row: 1 }) is none
}
