// The two photons' routes from the marked source to the meeting point.
import ./light { Light }
import ./matching { Move, Verdict }
import ./optics { Parting }
import ./plan { Plan }
import ./routes { Found }

// `source` and `meeting` are indexes in the layout. There's a verdict if both photons arrive, and
// a parting if they then leave a splitter apart.
pub data Paths {
  source: Size,
  meeting: Size,
  a: Found?,
  b: Found?,
  verdict: Verdict?,
  parting: Parting?,
}

pub type Comparison = no_source | no_meeting | paths(Paths)

pub fn compare(plan: Plan, light: Light) -> Comparison {
  proved require light.layout == plan.layout
  claim match result {
    :no_source => plan.source_index() is none
    :no_meeting => plan.source_index() is not none and plan.meeting_index() is none
    :paths(paths) => paths.source == plan.source_index() and paths.meeting == plan.meeting_index()
  }

  // Each photon of that source has the route that was asked for it, and those two are judged.
  claim if result is :paths(paths) {
    optics.photons(light.layout.mounts[paths.source]) is some((a, b))
      and paths.a == routes.find(light, a, paths.meeting, plan.route_numbers.a)
      and paths.b == routes.find(light, b, paths.meeting, plan.route_numbers.b)
      and if (paths.a, paths.b) is (some(first), some(second)) {
        paths.verdict == matching.judge(light.layout, first.route, second.route)
      } else {
        paths.verdict is none
      }
  }

  claim if result is :paths(paths) {
    (paths.parting is not none) == leave_apart(light, paths.meeting, paths.a, paths.b)
  }

  source = plan.source_index() else return :no_source
  meeting = plan.meeting_index() else return :no_meeting
  photons = optics.photons(light.layout.mounts[source]) else panic("a source has photons")
  a = routes.find(light, photons.0, meeting, plan.route_numbers.a)
  b = routes.find(light, photons.1, meeting, plan.route_numbers.b)
  verdict = if a is some(first) and b is some(second) {
    some(matching.judge(light.layout, first.route, second.route))
  } else {
    none
  }

  :paths(Paths { source, meeting, a, b, verdict, parting: parting_of(light, meeting, a, b) })
}

// Both routes arrive at a splitter, and have no way out of it in common.
spec fn leave_apart(light: Light, meeting: Size, a: Found?, b: Found?) -> Bool {
  mount = light.layout.mounts[meeting]
  (:splitter(_), some(first), some(second)) = (mount.part, a, b) else return false
  not optics.share_way_out(mount, first.route.arrival(light), second.route.arrival(light))
}

fn parting_of(light: Light, meeting: Size, a: Found?, b: Found?) -> Parting? {
  mount = light.layout.mounts[meeting]
  (:splitter(_), some(first), some(second)) = (mount.part, a, b) else return none
  optics.parting(mount, first.route.arrival(light), second.route.arrival(light))
}

// The beams that either route takes.
pub fn Paths.beams(self) -> Set<Size> {
  var beams = Set<Size>()
  for photon in [@a, @b] {
    if photon is some(found) { beams.extend(found.route.legs.map(leg => leg.beam)) }
  }

  beams
}

// The same two routes are compared, and now differ by at most a micrometer for each time that one
// goes through the slide more than the other.
pub spec fn arrive_together(before: Paths, after: Paths, slide: Size) -> Bool {
  (some(old_a), some(old_b), some(a), some(b)) =
    (before.a, before.b, after.a, after.b) else return false
  (after.source, after.meeting) == (before.source, before.meeting)
    and a.route.beams() == old_a.route.beams()
    and b.route.beams() == old_b.route.beams()
    and (b.route.total() - a.route.total()).abs()
      <= 1000 * (b.route.passes(slide) - a.route.passes(slide)).abs()
}

// Once the slide is moved as advised, tracing and comparing afresh finds the paths equal.
pub proof fn advice_is_good(plan: Plan, light: Light, moved: Plan, moved_light: Light, move: Move) {
  require light.layout == plan.layout, moved_light.layout == moved.layout
  require compare(plan, light) returns _, compare(moved, moved_light) returns _
  require compare(plan, light) is :paths(paths) and paths.verdict == Verdict.matchable(move)
  require moved.layout.is_slid_from(plan.layout, move.slide, move.travel.units)
  require moved.route_numbers == plan.route_numbers
  require moved.source_index() == plan.source_index(), moved.meeting_index() == plan.meeting_index()
  claim compare(plan, light) is :paths(before)
    and compare(moved, moved_light) is :paths(after)
    and arrive_together(before, after, move.slide)

  :paths(before) = compare(plan, light) else return
  (a, b) = optics.photons(light.layout.mounts[before.source]) else return
  prove moved_light.layout.mounts[before.source] == light.layout.mounts[before.source]
  routes.slide_adds_twice_its_move(
    light, moved_light, move.slide, move.travel.units, a, before.meeting, plan.route_numbers.a,
  )
  routes.slide_adds_twice_its_move(
    light, moved_light, move.slide, move.travel.units, b, before.meeting, plan.route_numbers.b,
  )
  :paths(after) = compare(moved, moved_light) else return
  (some(old_a), some(old_b), some(new_a), some(new_b)) =
    (before.a, before.b, after.a, after.b) else return
  prove matching.closes_gap(light.layout, old_a.route, old_b.route, move)
  prove routes.is_lengthened(old_a, new_a, move.slide, move.travel.units)
  prove routes.is_lengthened(old_b, new_b, move.slide, move.travel.units)
  matching.gap_is_closed(light.layout, old_a.route, old_b.route, move)
}
