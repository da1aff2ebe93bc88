// The scan of the advised slide that finds the dip in two detectors' coincidences.
import ./comparison { Comparison }
import ./layout { Layout }
import ./lengths
import ./light { Light }
import ./mounts { Bandwidth, Mm, Name, Slide }
import ./outputs
import ./plan { Tolerance }
import ./sweep { Dip, Sweep }

// In the order that they're looked for.
pub type NoScan =
  | not_met
  | not_together
  | two_colors
  | no_detectors(splitter: Name)
  | no_slide
  | too_narrow

pub fn NoScan.reason(self) -> Text {
  match self {
    :not_met => "A and B must both reach the meeting point."
    :not_together => "A and B must enter a splitter by two faces, and leave it together."
    :two_colors => "A and B differ in color."
    :no_detectors(splitter) => "Each way out of {splitter} needs its own detector."
    :no_slide => "No slide can match the paths."
    :too_narrow => "The dip is too narrow to scan. Narrow the bandwidth."
  }
}

// `gain` is how many nanometers B's path gains on A's for each micrometer that the slide goes back,
// and `gap` is how many it's longer by at the sweep's center.
pub data Scan {
  detectors: (Name, Name),
  slide: Name,
  dip: Dip,
  tolerance: Tolerance,
  gain: Int,
  gap: Int,
  sweep: Sweep,
}

pub fn find(light: Light, comparison: Comparison, tolerance: Tolerance) -> Scan {
  :paths(paths) = comparison else fail NoScan.not_met
  (some(a), some(b)) = (paths.a?.route, paths.b?.route) else fail NoScan.not_met
  all = light.layout.mounts
  (ray_a, ray_b) = (a.arrival(light), b.arrival(light))
  if all[paths.meeting].part is not :splitter(_)
      or ray_a.heading == ray_b.heading
      or paths.parting is not none {
    fail NoScan.not_together
  }

  if ray_a.color != ray_b.color { fail NoScan.two_colors }

  // From here on, B's light is in the same beams as A's.
  (first, second) = outputs.find(light, a.legs[a.legs.size - 1].beam)
    else fail NoScan.no_detectors(all[paths.meeting].name)
  some(:matchable(move)) = paths.verdict else fail NoScan.no_slide
  :slide(slide) = all[move.slide].part else panic("a verdict names a slide")

  passed = (a.legs + b.legs).map(leg => leg.mount) + first.mounts + second.mounts
  dip = Dip { color: ray_a.color, bandwidth: narrowest(light.layout, paths.source, passed) }
  gain = (b.passes(move.slide) - a.passes(move.slide)) * lengths.per_slide_step
  Scan {
    detectors: (all[first.detector].name, all[second.detector].name),
    slide: all[move.slide].name,
    dip,
    tolerance,
    gain,
    gap: b.length() - a.length() + gain * move.travel.units,
    sweep: sweep.around(Slide { ..slide, position: move.to }, gain.abs(), dip, tolerance)
      else fail NoScan.too_narrow,
  }
}

// Of the source's bandwidth, and those of the filters among the mounts that its light has passed.
fn narrowest(layout: Layout, source: Size, passed: [Size]) -> Bandwidth {
  var least = layout.mounts[source].part.bandwidth() else panic("a source has a bandwidth")
  for index in passed {
    if layout.mounts[index].part is :filter(filter) and filter.bandwidth < least {
      least = filter.bandwidth
    }
  }

  least
}

// How many nanometers longer B's path is than A's, with the slide at this position.
pub fn Scan.gap_at(self, position: Mm) -> Int { @gap + @gain * (position - @sweep.center).units }

pub fn Scan.lines(self) -> List<Text> {
  (first, last) = (@sweep.position(0), @sweep.position(@sweep.count() - 1))
  [
    "Count coincidences between {@detectors.0} and {@detectors.1}.",
    "Bandwidth {mounts.short(@dip.bandwidth)} nm. Tolerance {mounts.short(@tolerance)} mm.",
    "The dip is {@dip.width_in_travel(@gain.abs())} µm wide in {@slide}'s travel.",
    "Scan {@slide} from {first} to {last} mm: {@counted()}, {@sweep.step.units} µm apart.",
  ]
}

pub fn Scan.counted(self) -> Text {
  count = @sweep.count()
  if count == 1 { "1 position" } else { "{count} positions" }
}

pub fn Scan.warnings(self) -> List<Text> {
  var all = List<Text>()
  if @sweep.past_front > 0 {
    all.push("CUT SHORT by {@sweep.past_front} mm at the front stop.")
  }

  if @sweep.past_back > 0 {
    all.push("CUT SHORT by {@sweep.past_back} mm at the back stop.")
  }

  all
}
