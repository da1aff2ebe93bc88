// The two photons' routes from the marked source to the meeting point.
import ./light { Light }
import ./matching { Verdict }
import ./optics
import ./plan { Plan }
import ./routes { Found }

// Which of each photon's routes to compare, counting from 1.
pub data RouteNumbers { a: Int = 1, b: Int = 1 } where a >= 1 and b >= 1

// `source` and `meeting` are indexes in the layout. There's a verdict if both photons arrive.
pub data Paths { source: Size, meeting: Size, a: Found?, b: Found?, verdict: Verdict? }

pub type Comparison = no_source | no_meeting | paths(Paths)

pub fn compare(plan: Plan, light: Light, numbers: RouteNumbers) -> Comparison {
  proved require light.layout == plan.layout
  claim match result {
    :no_source => plan.source_index() is none
    :no_meeting => plan.source_index() is not none and plan.meeting_index() is none
    :paths(paths) => paths.source == plan.source_index() and paths.meeting == plan.meeting_index()
  }

  // Each photon of that source has the route that was asked for it, and those two are judged.
  claim if result is :paths(paths) {
    optics.photons(light.layout.mounts[paths.source]) is some((a, b))
      and paths.a == routes.find(light, a, paths.meeting, numbers.a)
      and paths.b == routes.find(light, b, paths.meeting, numbers.b)
      and if (paths.a, paths.b) is (some(first), some(second)) {
        paths.verdict == matching.judge(light.layout, first.route, second.route)
      } else {
        paths.verdict is none
      }
  }

  source = plan.source_index() else return :no_source
  meeting = plan.meeting_index() else return :no_meeting
  photons = optics.photons(light.layout.mounts[source]) else panic("a source has photons")
  a = routes.find(light, photons.0, meeting, numbers.a)
  b = routes.find(light, photons.1, meeting, numbers.b)
  verdict = if a is some(first) and b is some(second) {
    some(matching.judge(light.layout, first.route, second.route))
  } else {
    none
  }

  :paths(Paths { source, meeting, a, b, verdict })
}

// The beams that either route takes.
pub fn Paths.beams(self) -> Set<Size> {
  var beams = Set<Size>()
  for photon in [@a, @b] {
    if photon is some(found) { beams.extend(found.route.legs.map(leg => leg.beam)) }
  }

  beams
}
