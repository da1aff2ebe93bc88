// The mounts on a table. Only this module can change them, and it refuses any that wouldn't fit.
import ./grid { Area, Hole, TableSize }
import ./mounts { Kind, Mount, Name }

pub type Layout { pub readonly size: TableSize, pub readonly mounts: List<Mount> = [] }
  claim every mount in @mounts { @size.holds(mount.bounds()) }
  claim every i in 0..@mounts.size, j in 0..@mounts.size {
    if i != j { can_coexist(@mounts[i], @mounts[j]) }
  }

spec fn can_coexist(one: Mount, other: Mount) -> Bool {
  not overlap(one, other) and one.name != other.name
}

// Two cubes' corners may be over the same free hole, since neither gets as far as its center.
fn overlap(one: Mount, other: Mount) -> Bool {
  one.reaches_over(other.area()) or other.reaches_over(one.area())
}

// What the claims on Layout mean at the table, said without the test for overlap.
pub proof fn no_hole_is_shared(layout: Layout, i: Size, j: Size, column: Int, row: Int) {
  require i < layout.mounts.size, j < layout.mounts.size, i != j
  claim not (layout.mounts[i].area().covers(column, row)
    and layout.mounts[j].area().covers(column, row))
  claim not (layout.mounts[i].screws().has((column, row))
    and layout.mounts[j].screws().has((column, row)))
  claim if layout.mounts[i].screws().has((column, row)) {
    1 <= column <= layout.size.columns and 1 <= row <= layout.size.rows
  }
}

// The same for the mounts' real shapes: each point of one is over the table, and in no other.
pub proof fn no_mounts_collide(layout: Layout, i: Size, j: Size, x: Int, y: Int) {
  require i < layout.mounts.size, j < layout.mounts.size, layout.mounts[i].has_point(x, y)
  claim Area { left: 1, right: layout.size.columns, front: 1, back: layout.size.rows }.has_point(
    x, y,
  )
  claim j == i or not layout.mounts[j].has_point(x, y)

  mounts.only_corners_stick_out(layout.mounts[i], x, y)
  mounts.only_corners_stick_out(layout.mounts[j], x, y)
}

// The same table, except that its slides may stand at other positions.
pub spec fn Layout.is_like(self, other: Layout) -> Bool {
  @size == other.size
    and @mounts.size == other.mounts.size
    and every i, mount in @mounts { mounts.is_alike(mount, other.mounts[i]) }
}

// The same table, once the slide at `index` has gone back by `micrometers`.
pub spec fn Layout.is_slid_from(self, before: Layout, index: Size, micrometers: Int) -> Bool {
  before.is_like(self)
    and index < @mounts.size
    and (before.mounts[index].part, @mounts[index].part) is (:slide(from), :slide(to))
    and to.position.units == from.position.units + micrometers
    and every i, mount in @mounts { i == index or mount == before.mounts[i] }
}

pub type Refusal = off_table | overlaps(Name) | name_taken(Name)

pub fn Refusal.reason(self) -> Text {
  match self {
    :off_table => "it would hang over the table's edge"
    :overlaps(name) => "it would overlap {name}"
    :name_taken(name) => "another mount is called {name}"
  }
}

pub fn Layout.new(size: TableSize) -> Layout { Layout { size } }

// Whether `mount` could join the table, once the one at `replacing` was taken off.
pub spec fn Layout.has_room(self, mount: Mount, replacing: Size?) -> Bool {
  @size.holds(mount.bounds())
    and every i in 0..@mounts.size { replacing == i or can_coexist(mount, @mounts[i]) }
}

pub fn Layout.refusal(self, mount: Mount, replacing: Size?) -> Refusal? {
  claim (result is none) == @has_room(mount, replacing)

  if not @size.holds(mount.bounds()) { return :off_table }

  // Most mounts are far away, which is quicker to test.
  nearby = mount.area().grown(1, 1)
  for index, other in @mounts {
    if replacing == index { continue }
    if nearby.overlaps(other.area()) and overlap(mount, other) { return :overlaps(other.name) }
    if mount.name == other.name { return :name_taken(other.name) }
  }

  none
}

pub fn Layout.add(edit self, mount: Mount) {
  claim succeeds == (old self).has_room(mount, none)
  claim if fails { identical(self, old self) } else { @mounts == old @mounts + [mount] }

  if @refusal(mount, none) is some(refusal) { fail refusal }
  @mounts.push(mount)
}

// Moves, turns, renames or adjusts a mount.
pub fn Layout.replace(edit self, index: Size, mount: Mount) {
  require index < @mounts.size
  claim succeeds == (old self).has_room(mount, index)
  claim if fails { identical(self, old self) } else { @mounts[index] == mount }
  claim @mounts.size == old @mounts.size
  claim every i in 0..@mounts.size { i == index or @mounts[i] == (old @mounts)[i] }

  if @refusal(mount, index) is some(refusal) { fail refusal }
  @mounts[index] = mount
}

pub fn Layout.remove(edit self, index: Size) {
  require index < @mounts.size
  claim @mounts == (old @mounts).without(index) and @size == old @size

  _ = @mounts.remove(index)
}

// The index of the mount that covers a hole.
pub fn Layout.find_at(self, hole: Hole) -> Size? {
  @mounts.find_where(mount => mount.area().covers(hole.column, hole.row))
}

// The first of M1, M2 and so on that no mount has.
pub fn Layout.free_name(self, kind: Kind) -> Name {
  taken = Set.of(@mounts.map(mount => mount.name))
  var number = 1
  while taken.has("{kind.prefix}{number}") { number += 1 }
  "{kind.prefix}{number}"
}
