// Short ways for tests to set up a table.
import ./grid { Angle, Column, Hole, Row, TableSize }
import ./layout { Layout }
import ./mounts { Glass, Mount, Name, Part, Position, Slide, Source, Travel }

pub const pair = Part.source(Source { a: :infrared, b: :infrared })
pub const cube = Part.splitter(Glass { thickness: 10 })

pub fn slide(travel: Travel, position: Position) -> Part { :slide(Slide { travel, position }) }

pub fn mount(name: Name, column: Column, row: Row, angle: Angle, part: Part) -> Mount {
  Mount { name, hole: Hole { column, row }, angle, part }
}

// A table of 24 by 18 holes.
pub fn table_with(mounts: [Mount]) -> Layout {
  var layout = Layout.new(TableSize { columns: 24, rows: 18 })
  for one in mounts {
    layout.add(one) catch refusal { panic("{one.name}: {refusal.reason()}") }
  }

  layout
}

// Photon A leaves 3,10 and photon B leaves 3,9, both to the east.
pub fn source() -> Mount { mount("S1", 3, 10, 0, pair) }

// Sends photon A round a ring, and back into the splitter that let it in.
pub fn ring() -> List<Mount> {
  [
    source(),
    mount("BS1", 6, 10, 2, cube),
    mount("M1", 9, 10, 6, :mirror),
    mount("M2", 9, 13, 10, :mirror),
    mount("M3", 6, 13, 14, :mirror),
  ]
}

// Splits photon A at BS1, and joins the halves again at BS2.
pub fn mach_zehnder() -> List<Mount> {
  [
    source(),
    mount("BS1", 6, 10, 6, cube),
    mount("M1", 9, 10, 6, :mirror),
    mount("M2", 6, 13, 14, :mirror),
    mount("BS2", 9, 13, 6, cube),
  ]
}
