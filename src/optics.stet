// What each mount does to the light that reaches it.
import ./grid { Heading, Hole }
import ./mounts { Color, Mount }

// Light of one color, as it passes over a hole.
pub data Ray { hole: Hole, heading: Heading, color: Color }

// Whether light that reaches a mount goes on, and if not, why.
pub table Fate | verb: Str {
  goes_on      | "goes on from"
  detected     | "is detected by"
  blocked      | "is stopped by"
  filtered_out | "is filtered out by"
  misses_optic | "hits the housing of"
}

// The angle between the way that a mount faces and where the light comes from, in sixteenths of a
// turn. It's 0 for a beam that's square on its face, and 8 for one from straight behind.
fn incidence(mount: Mount, heading: Heading) -> Int {
  ((heading.angle() - mount.angle).floor_mod(16) - 8).abs()
}

pub fn fate(mount: Mount, ray: Ray) -> Fate {
  angle = incidence(mount, ray.heading)

  // Glass only takes a beam that's square on it, since refraction would shift any other off the
  // grid. A splitter is a cube, and faces the way that its diagonal coating does.
  match mount.part {
    :mirror if angle < 4 => :goes_on
    :splitter(_) if angle is 2 | 6 => :goes_on
    :glass(_) if angle is 0 | 8 => :goes_on
    :filter(filter) if angle is 0 | 8 => if filter.passes == ray.color {
      :goes_on
    } else {
      :filtered_out
    }
    :slide(_) if angle == 0 => :goes_on
    :detector if angle <= 2 => :detected
    :block => :blocked
    else => :misses_optic
  }
}

// The rays that leave a mount when this one reaches it.
pub fn onward(mount: Mount, ray: Ray) -> List<Ray> {
  claim result.is_empty() == (fate(mount, ray) != :goes_on)
  claim every next in result { next.color == ray.color }

  if fate(mount, ray) != :goes_on { return [] }
  reflected = Ray { ..ray, heading: grid.heading_at(2 * mount.angle + 8 - ray.heading.angle()) }
  match mount.part {
    :mirror => [reflected]
    :splitter(_) => [ray, reflected]
    :glass(_) | :filter(_) => [ray]
    :slide(_) => {
      hole = if ray.hole == mount.hole { right_port(mount) } else { mount.hole }
      [Ray { ..reflected, hole }]
    }
    :source(_) | :detector | :block => panic("no light goes on from these")
  }
}

// Why two photons that enter a splitter can't leave it together.
pub type Parting = head_on | needs_quarter_turn

// Whether any light from both rays leaves the mount in one direction, whatever its color.
pub spec fn share_way_out(mount: Mount, a: Ray, b: Ray) -> Bool {
  any one in onward(mount, a), other in onward(mount, b) { one.heading == other.heading }
}

// It's none if the rays have a way out in common.
pub fn parting(splitter: Mount, a: Ray, b: Ray) -> Parting? {
  require splitter.part is :splitter(_)
  require fate(splitter, a) is :goes_on, fate(splitter, b) is :goes_on
  claim (result is none) == share_way_out(splitter, a, b)

  // A turn is advised exactly when it would help.
  claim if result is some(reason) {
    (reason is :needs_quarter_turn) == share_way_out(splitter.turned(true).turned(true), a, b)
  }

  match (a.heading.angle() - b.heading.angle()).abs() {
    0 => none
    8 => :head_on
    // On neighboring faces, they have to come to the coating from its two sides.
    _ if incidence(splitter, a.heading) == incidence(splitter, b.heading) => :needs_quarter_turn
    else => none
  }
}

// Where a source's photons A and B start, or none for any other mount.
pub fn photons(mount: Mount) -> (Ray, Ray)? {
  :source(source) = mount.part else return none
  (
    Ray { hole: mount.hole, heading: mount.facing(), color: source.a },
    Ray { hole: right_port(mount), heading: mount.facing(), color: source.b },
  )
}

// The second front hole of a source or a slide that's on the table.
fn right_port(mount: Mount) -> Hole {
  facing = mount.facing()
  Hole { column: mount.hole.column + facing.up, row: mount.hole.row - facing.across }
}

pub proof fn slides_turn_no_ray(one: Mount, other: Mount) {
  require mounts.is_alike(one, other)
  require one.area().left >= 1, one.area().right <= grid.max_columns
  require one.area().front >= 1, one.area().back <= grid.max_rows
  claim every ray: Ray {
    fate(one, ray) == fate(other, ray) and onward(one, ray) == onward(other, ray)
  }

  claim photons(one) == photons(other)
}
