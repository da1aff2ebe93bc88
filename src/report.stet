// The long account of the light: the compared routes leg by leg, and then how each beam ends.
import ./comparison { Comparison }
import ./lengths
import ./light { Light }
import ./routes { Found }

// A line's words are only made once it's on the screen, since a full table has many thousands.
pub type Line = heading(Text) | leg(routes.Leg) | beam(Size) | blank

pub fn lines(light: Light, comparison: Comparison) -> List<Line> {
  var all = List<Line>()
  if comparison is :paths(paths) {
    if paths.a is some(found) { all.append(route_lines("A", found)) }
    if paths.b is some(found) { all.append(route_lines("B", found)) }
  }

  all.push(
    :heading("{light.beams.size.with_noun("beam", "beams")}, with any that are flagged first")
  )
  indexes = List.filled_by(light.beams.size, index => index)
  for index in indexes.sorted_by(index => not is_flagged(light, :beam(index))) {
    all.push(:beam(index))
  }

  all
}

fn route_lines(photon: Str, found: Found) -> List<Line> {
  total = lengths.in_mm(found.route.length())
  var all: List<Line> = [:heading("Photon {photon}, route {found.number}: {total} mm")]
  for leg in found.route.legs { all.push(:leg(leg)) }
  all.push(:blank)
  all
}

pub fn is_flagged(light: Light, line: Line) -> Bool {
  line is :beam(index) and light.end(index) is :edge | :closes_loop(_)
}

pub fn text(light: Light, line: Line) -> Text {
  match line {
    :heading(title) => title
    :leg(leg) => {
      name = light.layout.mounts[leg.mount].name
      air = "{lengths.in_mm(leg.air)}".pad_start(8)
      glass = if leg.glass == 0 {
        ""
      } else {
        ", and {lengths.in_mm(leg.glass)} mm more for its glass"
      }

      "  {name.pad_end(12)} {air} mm{glass}"
    }
    :beam(index) => "  {light.describe(index)}"
    :blank => ""
  }
}
