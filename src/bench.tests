// Short ways for tests to set up a table.
import random
import ./beams { Beam }
import ./grid { Angle, Column, Hole, Row, TableSize }
import ./layout { Layout }
import ./mounts {
  Bandwidth, Color, Filter, Glass, Mm, Mount, Name, Part, Position, Slide, Source, Thickness,
  Travel,
}
import ./optics
import ./plan { Plan }

pub const pair = Part.source(Source { a: :infrared, b: :infrared })
pub const cube = Part.splitter(Glass { thickness: 10 })

pub fn cube_of(thickness: Thickness) -> Part { :splitter(Glass { thickness }) }

pub fn filter_of(bandwidth: Bandwidth) -> Part {
  :filter(Filter { passes: :infrared, thickness: 3, bandwidth })
}

pub fn slide(travel: Travel, position: Position) -> Part { :slide(Slide { travel, position }) }

pub fn mount(name: Name, column: Column, row: Row, angle: Angle, part: Part) -> Mount {
  Mount { name, hole: Hole { column, row }, angle, part }
}

// A table of 24 by 18 holes.
pub fn table_with(mounts: [Mount]) -> Layout {
  var layout = Layout.new(TableSize { columns: 24, rows: 18 })
  for one in mounts {
    layout.add(one) catch refusal { panic("{one.name}: {refusal.reason()}") }
  }

  layout
}

// Photon A leaves 3,10 and photon B leaves 3,9, both to the east.
pub fn source() -> Mount { mount("S1", 3, 10, 0, pair) }

// Sends photon A round a ring, and back into the splitter that let it in.
pub fn ring() -> List<Mount> {
  [
    source(),
    mount("BS1", 6, 10, 2, cube),
    mount("M1", 9, 10, 6, :mirror),
    mount("M2", 9, 13, 10, :mirror),
    mount("M3", 6, 13, 14, :mirror),
  ]
}

// Splits photon A at BS1, and joins the halves again at BS2.
pub fn mach_zehnder() -> List<Mount> {
  [
    source(),
    mount("BS1", 6, 10, 6, cube),
    mount("M1", 9, 10, 6, :mirror),
    mount("M2", 6, 13, 14, :mirror),
    mount("BS2", 9, 13, 6, cube),
  ]
}

// A crowded table of 14 by 12 holes. Each mount is put on a beam and turned to pass it on, so that
// the light is split, turned and looped many times.
pub fn random_table(seed: Int) -> Layout {
  var rng = random.new(u32(seed)), layout = Layout.new(TableSize { columns: 14, rows: 12 })
  color: Color = if rng.below(2) == 0 { :red } else { :infrared }
  layout.add(mount("S1", 5, 7, 0, :source(Source { a: color, b: :infrared }))) catch _ {
    panic("the table is empty")
  }

  for _ in 0..30 + rng.below(70) {
    part: Part = match rng.below(20) {
      0..=4 => slide(50, Mm.units(rng.below(50_001)))
      5 => :glass(Glass { thickness: Mm.units(1 + rng.below(25_000)) })
      6 => :filter(Filter { passes: color, thickness: 2 })
      7..=11 => :mirror
      else => cube
    }

    traced = beams.trace_all(layout)
    Beam { ray, flight, .. } = traced[rng.below(traced.size)]
    if flight.steps == 0 { continue }

    steps = 1 + rng.below(flight.steps)
    (column, row) =
      (ray.hole.column + steps * ray.heading.across, ray.hole.row + steps * ray.heading.up)
    step = part.kind().turn_step
    name = layout.free_name(part.kind())
    passing = List
      .filled_by(16 / step, turns => mount(name, column, row, turns * step, part))
      .filter(turned => optics.fate(turned, ray) == :goes_on)
    layout.add(rng.choice(passing) else continue) catch _ { continue }
  }

  layout
}

// Both photons reach BS1, which is the last mount. A has 450 mm of air. B has 325 mm and
// twice the position of T1.
pub fn hong_ou_mandel(stage: Part) -> List<Mount> {
  [
    source(),
    mount("T1", 9, 8, 8, stage),
    mount("M1", 7, 8, 14, :mirror),
    mount("M2", 7, 7, 2, :mirror),
    mount("M3", 9, 7, 10, :mirror),
    mount("M4", 13, 10, 10, :mirror),
    mount("M5", 13, 6, 6, :mirror),
    mount("BS1", 9, 6, 6, cube),
  ]
}

// That table seen in a mirror, so that the slide is in photon A's path.
pub fn mirrored(mounts: [Mount]) -> List<Mount> {
  mounts.map(one => match one.part {
    :source(_) => copy one
    :slide(_) => mount(one.name, one.hole.column, 18 - one.hole.row, one.angle, one.part)
    else => mount(one.name, one.hole.column, 19 - one.hole.row, (16 - one.angle) % 16, one.part)
  })
}

pub const example: Str = embed "../examples/hong-ou-mandel.json"

pub fn read_plan(text: Str) -> Plan {
  Plan.from_json(text) catch invalid { panic("{invalid.reason}") }
}

// The example, with a second route for A that's 50 mm longer.
pub fn example_with_detour() -> Plan {
  var plan = read_plan(example)
  for one in [
    mount("BS2", 10, 15, 6, cube_of(12.7)),
    mount("BS3", 14, 15, 2, cube_of(12.7)),
    mount("M6", 10, 16, 14, :mirror),
    mount("M7", 14, 16, 10, :mirror),
  ] {
    plan.add(one) catch refusal { panic("{refusal.reason()}") }
  }

  plan
}
