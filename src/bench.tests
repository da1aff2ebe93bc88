// Short ways for tests to set up a table.
import ./grid { Angle, Column, Hole, Row, TableSize }
import ./layout { Layout }
import ./mounts { Glass, Mount, Name, Part, Position, Slide, Source, Travel }

pub const pair = Part.source(Source { a: :infrared, b: :infrared })
pub const cube = Part.splitter(Glass { thickness: 10 })

pub fn slide(travel: Travel, position: Position) -> Part { :slide(Slide { travel, position }) }

pub fn mount(name: Name, column: Column, row: Row, angle: Angle, part: Part) -> Mount {
  Mount { name, hole: Hole { column, row }, angle, part }
}

// A table of 24 by 18 holes.
pub fn table_with(mounts: [Mount]) -> Layout {
  var layout = Layout.new(TableSize { columns: 24, rows: 18 })
  for one in mounts {
    layout.add(one) catch refusal { panic("{one.name}: {refusal.reason()}") }
  }

  layout
}
