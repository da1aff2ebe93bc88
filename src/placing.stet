// What a new mount is like before the user has adjusted it.
import ./beams { Beam }
import ./grid { Heading, Hole }
import ./light { Light }
import ./mounts { Color, Filter, Glass, Kind, Mount, Part, Slide, Source }

table usual_part(kind: Kind, color: Color) -> Part {
  :source   | _ => :source(Source { a: :infrared, b: :infrared })
  :mirror   | _ => :mirror
  :splitter | _ => :splitter(Glass { thickness: 12.7 })
  :filter   | _ => :filter(Filter { passes: color, thickness: 3 })
  :glass    | _ => :glass(Glass { thickness: 10 })
  :slide    | _ => :slide(Slide { travel: 50, position: 25 })
  :detector | _ => :detector
  :block    | _ => :block
}

// A mount that's put on a beam is turned to meet it. Any other expects one from the left.
pub fn new_mount(light: Light, kind: Kind, hole: Hole) -> Mount {
  (heading, color) = if light.beams.first_where(beam => crosses(beam, hole)) is some(beam) {
    (beam.ray.heading, beam.ray.color)
  } else {
    (Heading.east, Color.infrared)
  }

  angle = match kind {
    :source => 0
    :mirror | :splitter => (heading.angle() + 6) % 16
    :filter | :glass | :slide | :detector | :block => (heading.angle() + 8) % 16
  }

  Mount {
    name: light.layout.free_name(kind),
    hole,
    angle: angle - angle % kind.turn_step,
    part: usual_part(kind, color),
  }
}

fn crosses(beam: Beam, hole: Hole) -> Bool {
  (across, up) = (hole.column - beam.ray.hole.column, hole.row - beam.ray.hole.row)
  steps = max(across.abs(), up.abs())
  1 <= steps <= beam.flight.steps
    and (across, up) == (steps * beam.ray.heading.across, steps * beam.ray.heading.up)
}
