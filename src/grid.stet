// The grid of screw holes, and the directions on it.
//
// Columns count from the left and rows from the front of the table, both from 1. Angles run
// counterclockwise from the direction in which the columns grow, as on a drawing.

import json { Json }

pub const pitch_mm = 25

// 6 m by 2 m, which is more than the largest table that's made in one piece.
pub const max_columns = 240
pub const max_rows = 80

pub type Column = Int where 1 <= it <= max_columns
pub type Row = Int where 1 <= it <= max_rows

pub data Hole { column: Column, row: Row }

pub Hole is Json

pub Hole is Shown {
  fn text(self) -> Text { "{@column},{@row}" }
}

// The way that a beam runs: along the grid or on one of its diagonals.
pub table Heading | across: Int | up: Int | arrow: Str {
  east            | 1           | 0       | "→"
  northeast       | 1           | 1       | "↗"
  north           | 0           | 1       | "↑"
  northwest       | -1          | 1       | "↖"
  west            | -1          | 0       | "←"
  southwest       | -1          | -1      | "↙"
  south           | 0           | -1      | "↓"
  southeast       | 1           | -1      | "↘"
}

// The way that a mount faces, in sixteenths of a turn. A mirror needs steps of half the angle
// between two headings.
pub type Angle = Int where 0 <= it < 16

pub fn Heading.angle(self) -> Angle { Int(self) * 2 }

pub fn Heading.is_diagonal(self) -> Bool { @across != 0 and @up != 0 }

// The heading at this angle, or half a step clockwise from it if it's odd.
pub fn heading_at(angle: Int) -> Heading { Heading.all[angle.floor_mod(16) / 2] }

pub fn degrees(angle: Angle) -> Text {
  if angle % 2 == 0 { "{angle * 45 / 2}" } else { "{angle * 45 / 2}.5" }
}

pub data TableSize { columns: Column, rows: Row }

pub fn TableSize.has(self, hole: Hole) -> Bool { hole.column <= @columns and hole.row <= @rows }

// The neighbor of a hole, or none past the table's edge.
pub fn TableSize.step(self, from: Hole, heading: Heading) -> Hole? {
  column = from.column + heading.across
  row = from.row + heading.up
  if 1 <= column <= @columns and 1 <= row <= @rows { Hole { column, row } } else { none }
}

// A rectangle of holes, with the 25 mm square around each. All four bounds are part of it. It may
// reach past the table, since a mount can be asked for anywhere.
pub data Area { left: Int, right: Int, front: Int, back: Int }

pub fn Area.covers(self, column: Int, row: Int) -> Bool {
  @left <= column <= @right and @front <= row <= @back
}

// The point is in nanometers, with each hole at 25 mm times its column and row.
pub spec fn Area.has_point(self, x: Int, y: Int) -> Bool {
  @left * 25_000_000 - 12_500_000 < x < @right * 25_000_000 + 12_500_000
    and @front * 25_000_000 - 12_500_000 < y < @back * 25_000_000 + 12_500_000
}

pub fn Area.overlaps(self, other: Area) -> Bool {
  @left <= other.right and other.left <= @right and @front <= other.back and other.front <= @back
}

// With this many more holes on each side, to the left and right and to the front and back.
pub fn Area.grown(self, across: Int, up: Int) -> Area {
  Area { left: @left - across, right: @right + across, front: @front - up, back: @back + up }
}

pub fn TableSize.holds(self, area: Area) -> Bool {
  1 <= area.left and area.right <= @columns and 1 <= area.front and area.back <= @rows
}
