// The things that can be screwed to the table, and the room that each takes.
import json { Json }
import ./grid { Angle, Area, Heading, Hole }

// Millimeters, to the micrometer.
pub type Mm = Decimal(3)

// Glass is at most as thick as the square around its hole.
pub type Thickness = Mm where 0 < it <= 25

// The longest stages in common use travel 600 mm.
pub type Travel = Mm where 0 < it <= 600
pub type Position = Mm where 0 <= it <= 600

pub table Color | nanometers: Int {
  violet        | 405
  green         | 532
  red           | 633
  infrared      | 810
  telecom       | 1550
}

// Nanometers of wavelength, to the picometer.
pub type Nm = Decimal(3)

// The spread of wavelengths that a source sends out, or that a filter passes.
pub type Bandwidth = Nm where 0.1 <= it <= 50

const usual_bandwidth: Bandwidth = 10

// `a` and `b` are the colors of a source's two photons.
pub data Source { a: Color, b: Color, bandwidth: Bandwidth = usual_bandwidth }

pub data Glass { thickness: Thickness }
pub data Filter { passes: Color, thickness: Thickness, bandwidth: Bandwidth = usual_bandwidth }

// Two mirrors on a stage. At position 0 they stand over the slide's front holes.
pub data Slide { travel: Travel, position: Position }
  where position <= travel, "the position is past the end of the travel"

pub type Part =
  | source(Source)
  | mirror
  | splitter(Glass)
  | filter(Filter)
  | glass(Glass)
  | slide(Slide)
  | detector
  | block

pub Part is Json { tag = :member("kind") }

// `turn_step` is the least that it can be turned by, in sixteenths of a turn.
pub table Kind | prefix: Str | turn_step: Int {
  source       | "S"         | 4
  mirror       | "M"         | 1
  splitter     | "BS"        | 2
  filter       | "F"         | 2
  glass        | "G"         | 2
  slide        | "T"         | 4
  detector     | "D"         | 2
  block        | "K"         | 2
}

pub table Part.kind(self) -> Kind {
  :source(_)   => :source
  :mirror      => :mirror
  :splitter(_) => :splitter
  :filter(_)   => :filter
  :glass(_)    => :glass
  :slide(_)    => :slide
  :detector    => :detector
  :block       => :block
}

pub table Part.bandwidth(self) -> Bandwidth? {
  :source(source) => source.bandwidth
  :filter(filter) => filter.bandwidth
  :mirror or :splitter(_) or :glass(_) or :slide(_) or :detector or :block => none
}

// What the user can adjust on it, in words.
pub fn Part.settings(self) -> Text {
  text = match self {
    :source(source) => "A {source.a.nanometers} nm, B {source.b.nanometers} nm"
    :splitter(cube) => "{short(cube.thickness)} mm cube"
    :filter(filter) => "{filter.passes.nanometers} nm, {short(filter.thickness)} mm thick"
    :glass(glass) => "{short(glass.thickness)} mm thick"
    :slide(slide) => "at {slide.position} of {short(slide.travel)} mm"
    :mirror | :detector | :block => ""
  }

  if @bandwidth() is some(bandwidth) { "{text}, {short(bandwidth)} nm wide" } else { text }
}

pub fn short<D: Decimal>(number: D) -> Text { number.text().without_trailing_zeros() }

// How many holes it covers, across its face and from front to back.
fn Part.extent(self) -> (Int, Int) {
  match self {
    :source(_) => (2, 2)
    :slide(slide) => (2, 1 + slide.travel.units.ceil_div(grid.pitch_mm * 1000))
    :mirror | :splitter(_) | :filter(_) | :glass(_) | :detector | :block => (1, 1)
  }
}

pub type Name = Text
  where is_name(it), "a name is a letter and then up to 11 letters, digits, - or _"

fn is_name(text: Str) -> Bool {
  1 <= text.size <= 12
    and text[0].is_letter()
    and text.bytes.all(byte => byte.is_letter() or byte.is_digit() or byte is '-' | '_')
}

// `hole` is the mount's only hole, or the front left one of a source or a slide, looking the way
// that it faces.
pub data Mount { name: Name, hole: Hole, angle: Angle, part: Part }
  where angle % part.kind().turn_step == 0, "that kind of mount can't face that way"

pub Mount is Json { angle as "sixteenths_of_a_turn" }

pub fn Mount.facing(self) -> Heading { grid.heading_at(@angle) }

pub fn Mount.turned(self, is_clockwise: Bool) -> Mount {
  step = @part.kind().turn_step
  Mount { ..self, angle: (@angle + if is_clockwise { -step } else { step }).floor_mod(16) }
}

// The holes that it stands on. Light that comes over one of them meets it.
pub fn Mount.area(self) -> Area {
  claim result.covers(@hole.column, @hole.row)

  (width, depth) = @part.extent()
  (side, rear) = (width - 1, depth - 1)
  Hole { column, row } = @hole
  match @angle / 4 {
    0 => Area { left: column - rear, right: column, front: row - side, back: row }
    1 => Area { left: column, right: column + side, front: row - rear, back: row }
    2 => Area { left: column, right: column + rear, front: row, back: row + side }
    else => Area { left: column - side, right: column, front: row, back: row + rear }
  }
}

// The smallest cube whose diagonal is longer than the 25 mm between holes.
const large_cube: Mm = 17.678

// A large cube that's turned for diagonal beams has its corners over the four holes beside it.
fn Mount.has_corners_out(self) -> Bool {
  @part is :splitter(cube) and cube.thickness >= large_cube and @angle % 4 == 0
}

// The rectangle that has to be on the table.
pub fn Mount.bounds(self) -> Area {
  if @has_corners_out() { @area().grown(1, 1) } else { @area() }
}

// Whether any of it, counting a cube's corners, is over one of these holes.
pub fn Mount.reaches_over(self, holes: Area) -> Bool {
  area = @area()
  if not @has_corners_out() { return area.overlaps(holes) }
  area.grown(1, 0).overlaps(holes) or area.grown(0, 1).overlaps(holes)
}

// The column and row of each screw. A large mount has one in each corner.
pub fn Mount.screws(self) -> List<(Int, Int)> {
  claim result.has((@hole.column, @hole.row))
  claim every screw in result { @area().covers(screw.0, screw.1) }

  Area { left, right, front, back } = @area()
  if left == right and front == back { return [(left, front)] }
  [(left, front), (right, front), (left, back), (right, back)]
}

// Whether a point, given as for Area.has_point, is inside the mount's body. A cube that faces along
// the grid has its corners on the grid's lines. Any other mount is taken to fill its whole area.
pub spec fn Mount.has_point(self, x: Int, y: Int) -> Bool {
  if @part is :splitter(cube) and @angle % 4 == 0 {
    (distance, side) = (@distance_along_grid(x, y), cube.thickness.units * 1000)
    2 * distance * distance < side * side
  } else {
    @area().has_point(x, y)
  }
}

spec fn Mount.distance_along_grid(self, x: Int, y: Int) -> Int {
  (x - @hole.column * 25_000_000).abs() + (y - @hole.row * 25_000_000).abs()
}

// A body only leaves its area at a large cube's corners, which stop short of the next hole's
// center.
pub proof fn only_corners_stick_out(mount: Mount, x: Int, y: Int) {
  claim if mount.has_point(x, y) and not mount.area().has_point(x, y) {
    mount.has_corners_out() and mount.distance_along_grid(x, y) < 25_000_000
  }
}

// The same mount, except that a slide may stand at another position.
pub spec fn is_alike(one: Mount, other: Mount) -> Bool {
  one.name == other.name
    and one.hole == other.hole
    and one.angle == other.angle
    and if (one.part, other.part) is (:slide(first), :slide(second)) {
      first.travel == second.travel
    } else {
      one.part == other.part
    }
}
