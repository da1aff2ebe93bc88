// The scan of the advised slide that finds the dip in two detectors' coincidences.
import ./comparison { Comparison }
import ./layout { Layout }
import ./lengths
import ./light { Light }
import ./matching { Gain, Move }
import ./mounts { Bandwidth, Mm, Name, Slide }
import ./outputs
import ./plan { Plan, ChosenStep, Tolerance }
import ./routes { Route }
import ./sweep { Dip, Sweep }

part proofs/scan

// In the order that they're looked for.
pub type NoScan =
  | not_met
  | not_together
  | two_colors
  | no_detectors(splitter: Name)
  | no_slide
  | too_narrow
  | too_coarse(step: Int, widest: Int)

pub fn NoScan.reason(self) -> Text {
  match self {
    :not_met => "A and B must both reach the meeting point."
    :not_together => "A and B must enter a splitter by two faces, and leave it together."
    :two_colors => "A and B differ in color."
    :no_detectors(splitter) => "Each way out of {splitter} needs its own detector."
    :no_slide => "No slide can match the paths."
    :too_narrow => "The dip is too narrow to scan. Narrow the bandwidth."
    :too_coarse(step, widest) =>
      "A step of {step} µm could miss the dip. Set it to {widest} µm or less."
  }
}

// `gap` is how many nanometers longer B's path is than A's, at the sweep's center.
pub data Scan {
  detectors: (Name, Name),
  slide: Name,
  dip: Dip,
  tolerance: Tolerance,
  chosen_step: ChosenStep,
  gain: Gain,
  gap: Int,
  sweep: Sweep,
}

// The scan is of the advised slide, around the advised position, and its gaps are the routes' own.
pub spec fn Scan.follows_advice(self, layout: Layout, a: Route, b: Route, move: Move) -> Bool {
  mount = layout.mounts.get(move.slide) else return false
  :slide(slide) = mount.part else return false
  @slide == mount.name
    and @gain == 2000 * (b.passes(move.slide) - a.passes(move.slide))
    and @gap == matching.gap_at(a, b, move.slide, slide, move.to.units)
    and @sweep.is_around(move.to.units, slide.travel.units, @gain, @dip, @tolerance, @chosen_step)
    and not @could_skip_dip()
}

pub fn find(light: Light, comparison: Comparison, tolerance: Tolerance, step: ChosenStep) -> Scan {
  claim if succeeds {
    comparison is :paths(paths)
      and (paths.a, paths.b, paths.verdict) is (some(a), some(b), some(:matchable(move)))
      and result.follows_advice(light.layout, a.route, b.route, move)
      and result.tolerance == tolerance
      and result.chosen_step == step
      and result.dip.color == a.route.arrival(light).color
      and result.dip.color == b.route.arrival(light).color
  }

  // The program's own step is never refused, and a refusal always leaves a step that can be set.
  claim if fails NoScan.too_coarse(refused, widest) { refused == step and 1 <= widest < step }

  :paths(paths) = comparison else fail NoScan.not_met
  (some(a), some(b)) = (paths.a?.route, paths.b?.route) else fail NoScan.not_met
  all = light.layout.mounts
  (ray_a, ray_b) = (a.arrival(light), b.arrival(light))
  if all[paths.meeting].part is not :splitter(_)
      or ray_a.heading == ray_b.heading
      or paths.parting is not none {
    fail NoScan.not_together
  }

  if ray_a.color != ray_b.color { fail NoScan.two_colors }

  // From here on, B's light is in the same beams as A's.
  (first, second) = outputs.find(light, a.legs[a.legs.size - 1].beam)
    else fail NoScan.no_detectors(all[paths.meeting].name)
  some(:matchable(move)) = paths.verdict else fail NoScan.no_slide
  slide = move.slide_in(light.layout)

  passed = (a.legs + b.legs).map(leg => leg.mount) + first.mounts + second.mounts
  dip = Dip { color: ray_a.color, bandwidth: narrowest(light.layout, paths.source, passed) }
  gain = matching.gain_of(a, b, move.slide) else panic("a slide that can match has a gain")
  scan = Scan {
    detectors: (all[first.detector].name, all[second.detector].name),
    slide: all[move.slide].name,
    dip,
    tolerance,
    chosen_step: step,
    gain,
    gap: b.length() - a.length() + gain * (move.to - slide.position).units,
    sweep: sweep.around(Slide { ..slide, position: move.to }, gain, dip, tolerance, step)
      else fail NoScan.too_narrow,
  }

  if scan.could_skip_dip() { fail NoScan.too_coarse(step, dip.widest_step(gain)) }
  scan
}

// The true match is as far from the center as the gap that's left there, and the tolerance.
fn Scan.could_skip_dip(self) -> Bool {
  @sweep.could_skip(@gain, @dip, @gap.abs() + @tolerance.units * 1000)
}

// Of the source's bandwidth, and those of the filters among the mounts that its light has passed.
fn narrowest(layout: Layout, source: Size, passed: [Size]) -> Bandwidth {
  var least = layout.mounts[source].part.bandwidth() else panic("a source has a bandwidth")
  for index in passed {
    if layout.mounts[index].part is :filter(filter) and filter.bandwidth < least {
      least = filter.bandwidth
    }
  }

  least
}

// How many nanometers longer B's path is than A's, with the slide at this position.
pub fn Scan.gap_at(self, position: Mm) -> Int { @gap + @gain * (position - @sweep.center).units }

// What a scan is for, said of the two routes and the slide at `index`. No position is past a stop,
// and each has its true gap. If the built paths' difference is off by at most the tolerance, one is
// within a quarter of the dip's width of the match. A scan that's cut short only promises that of a
// match between its ends.
pub spec fn Scan.finds_dip(self, layout: Layout, a: Route, b: Route, index: Size) -> Bool {
  some(:slide(slide)) = layout.mounts.get(index)?.part else return false
  (count, most) = (@sweep.before + 1 + @sweep.after, @tolerance.units * 1000)
  (every at in 0..count { 0 <= @sweep.micrometers_at(at) <= slide.travel.units })
    and (every position: Int {
      @gap + @gain * (position - @sweep.center.units)
        == matching.gap_at(a, b, index, slide, position)
    })
    and every error in -most..most + 1 {
      first = matching.gap_at(a, b, index, slide, @sweep.micrometers_at(0)) + error
      last = matching.gap_at(a, b, index, slide, @sweep.micrometers_at(count - 1)) + error
      if not @sweep.is_cut_short() or min(first, last) <= 0 <= max(first, last) {
        any at in 0..count {
          @dip.is_within_quarter(
            (matching.gap_at(a, b, index, slide, @sweep.micrometers_at(at)) + error).abs()
          )
        }
      }
    }
}

pub fn Scan.lines(self) -> List<Text> {
  (first, last) = (@sweep.position(0), @sweep.position(@sweep.count() - 1))
  reminder = if @chosen_step == 0 { "" } else { " Step set to {@chosen_step} µm." }
  [
    "Count coincidences between {@detectors.0} and {@detectors.1}.",
    "Bandwidth {mounts.short(@dip.bandwidth)} nm. Tolerance {mounts.short(@tolerance)} mm.{reminder}",
    "The dip is {@dip.width_in_travel(@gain)} µm wide in {@slide}'s travel.",
    "Scan {@slide} from {first} to {last} mm: {@counted()}, {@sweep.step} µm apart.",
  ]
}

pub fn Scan.counted(self) -> Text {
  count = @sweep.count()
  if count == 1 { "1 position" } else { "{count} positions" }
}

pub fn Scan.warnings(self) -> List<Text> {
  var all = List<Text>()
  if @sweep.past_front > 0 {
    all.push("CUT SHORT by {@sweep.past_front} mm at the front stop.")
  }

  if @sweep.past_back > 0 {
    all.push("CUT SHORT by {@sweep.past_back} mm at the back stop.")
  }

  all
}
