// Follows a ray through the air, to the first mount in its way.
import ./grid { Hole }
import ./layout { Layout }
import ./optics { Ray }

// Which mount covers each hole, so that a ray needn't ask every mount at every step.
pub type Occupancy { pub readonly layout: Layout, owners: Map<(Int, Int), Size> }
  claim lists_owners(@owners, @layout, @layout.mounts.size)

// Whether `owners` has just the holes that the first `count` mounts cover.
spec fn lists_owners(owners: Map<(Int, Int), Size>, layout: Layout, count: Int) -> Bool {
  (every (column, row), index in owners {
    index < count and index < layout.mounts.size and layout.mounts[index].area().covers(column, row)
  })
    and every index in 0..min(count, layout.mounts.size), column: Int, row: Int {
      if layout.mounts[index].area().covers(column, row) { owners.has((column, row)) }
    }
}

pub fn Occupancy.new(take layout: Layout) -> Occupancy {
  claim identical(result.layout, layout)

  var owners = Map<(Int, Int), Size>()
  for index, mount in layout.mounts {
    invariant lists_owners(owners, layout, index)

    mark_area(edit owners, mount.area(), index)
  }

  Occupancy { layout, owners }
}

fn mark_area(edit owners: Map<(Int, Int), Size>, area: grid.Area, index: Size) {
  claim every column: Int, row: Int {
    owners.get((column, row))
      == if area.covers(column, row) { some(index) } else { (old owners).get((column, row)) }
  }

  for column in area.left..area.right + 1 {
    for row in area.front..area.back + 1 {
      invariant every c: Int, r: Int {
        owners.get((c, r))
          == if area.covers(c, r) and (c, r) < (column, row) {
            some(index)
          } else {
            (old owners).get((c, r))
          }
      }

      owners[(column, row)] = index
    }
  }
}

// A ray flies `steps` holes, to `last`. There it meets the mount at the index `hit`, or if that's
// none, it leaves the table.
pub data Flight { steps: Size, last: Hole, hit: Size? }

spec fn column_after(ray: Ray, steps: Int) -> Int { ray.hole.column + steps * ray.heading.across }
spec fn row_after(ray: Ray, steps: Int) -> Int { ray.hole.row + steps * ray.heading.up }

spec fn is_clear(layout: Layout, ray: Ray, step: Int) -> Bool {
  every mount in layout.mounts {
    not mount.area().covers(column_after(ray, step), row_after(ray, step))
  }
}

spec fn is_over_table(layout: Layout, ray: Ray, step: Int) -> Bool {
  1 <= column_after(ray, step) <= layout.size.columns
    and 1 <= row_after(ray, step) <= layout.size.rows
}

// A flight is straight, stays over the table, crosses no mount, and ends on one or at the edge.
pub spec fn is_flight_of(layout: Layout, ray: Ray, flight: Flight) -> Bool {
  flight.last.column == column_after(ray, flight.steps)
    and flight.last.row == row_after(ray, flight.steps)
    and (every step in 1..flight.steps + 1 { is_over_table(layout, ray, step) })
    and (every step in 1..flight.steps { is_clear(layout, ray, step) })
    and if flight.hit is some(index) {
      flight.steps >= 1
        and index < layout.mounts.size
        and layout.mounts[index].area().covers(flight.last.column, flight.last.row)
    } else {
      (flight.steps == 0 or is_clear(layout, ray, flight.steps))
        and not is_over_table(layout, ray, flight.steps + 1)
    }
}

pub fn Occupancy.fly(self, ray: Ray) -> Flight {
  claim is_flight_of(@layout, ray, result)
  claim terminates

  var last = ray.hole, steps: Size = 0
  while @layout.size.step(last, ray.heading) is some(next) {
    invariant last.column == column_after(ray, steps) and last.row == row_after(ray, steps)
    decreases grid.max_columns - steps

    last = next
    steps += 1
    if @owners.get((last.column, last.row)) is some(index) {
      return Flight { steps, last, hit: index }
    }
  }

  Flight { steps, last, hit: none }
}

pub proof fn slides_change_no_flight(
  one: Layout,
  other: Layout,
  ray: Ray,
  first: Flight,
  second: Flight,
) {
  require one.is_like(other), is_flight_of(one, ray, first), is_flight_of(other, ray, second)
  claim first == second
}
