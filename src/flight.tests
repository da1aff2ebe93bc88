import ./bench { mount, slide, table_with }
import ./grid { Column, Heading, Row }

fn fly_from(column: Column, row: Row, heading: Heading) -> Flight {
  layout = table_with([
    mount("M1", 9, 2, 0, :mirror),
    mount("M2", 5, 2, 0, :mirror),
    mount("M3", 4, 3, 0, :mirror),
    mount("T1", 10, 10, 8, slide(50, 0)),
  ])
  Occupancy(layout).fly(Ray { hole: Hole { column, row }, heading, color: :red })
}

test "a ray stops at the nearest mount, even on its far corner" {
  expect fly_from(1, 2, :east) == Flight { steps: 4, last: Hole { column: 5, row: 2 }, hit: 1 }
  expect fly_from(12, 18, :south) == Flight { steps: 7, last: Hole { column: 12, row: 11 }, hit: 3 }
}

test "a diagonal ray passes between two mounts whose corners touch" {
  expect fly_from(3, 1, :northeast)
    == Flight { steps: 9, last: Hole { column: 12, row: 10 }, hit: 3 }
}

test "a ray that meets nothing flies to the edge" {
  expect fly_from(1, 7, :east) == Flight { steps: 23, last: Hole { column: 24, row: 7 }, hit: none }
  expect fly_from(1, 7, :west) == Flight { steps: 0, last: Hole { column: 1, row: 7 }, hit: none }
}
