// The scan of the advised slide that finds the dip in two detectors' coincidences.
import ./comparison { Comparison, Paths }
import ./layout { Layout }
import ./light { Light }
import ./matching { Gain, Move }
import ./mounts { Bandwidth, Mm, Name, Slide }
import ./outputs { Output }
import ./plan { Plan, ChosenStep, Tolerance }
import ./routes { Route }
import ./sweep { Dip, Sweep }

part proofs/scan

// In the order that they're looked for.
pub type NoScan =
  | not_met
  | not_together
  | two_colors
  | no_detectors(splitter: Name)
  | no_slide
  | too_narrow
  | too_coarse(step: Int, widest: Int)

// `gap` is how many nanometers longer B's path is than A's, at the sweep's center.
pub data Scan {
  detectors: (Name, Name),
  slide: Name,
  dip: Dip,
  tolerance: Tolerance,
  chosen_step: ChosenStep,
  gain: Gain,
  gap: Int,
  sweep: Sweep,
}

// The scan is of the advised slide, around the advised position, and its gaps are the routes' own.
pub spec fn Scan.follows_advice(self, layout: Layout, a: Route, b: Route, move: Move) -> Bool {
  mount = layout.mounts.get(move.slide) else return false
  :slide(slide) = mount.part else return false
  @slide == mount.name
    and @gain == 2000 * (b.passes(move.slide) - a.passes(move.slide))
    and @gap == matching.gap_at(a, b, move.slide, slide, move.to.units)
    and @sweep.is_around(move.to.units, slide.travel.units, @gain, @dip, @tolerance, @chosen_step)
    and not @could_skip_dip()
}

pub fn find(light: Light, comparison: Comparison, tolerance: Tolerance, step: ChosenStep) -> Scan {
  claim if succeeds {
    comparison is :paths(paths)
      and (paths.a, paths.b, paths.verdict) is (some(a), some(b), some(:matchable(move)))
      and result.follows_advice(light.layout, a.route, b.route, move)
      and result.tolerance == tolerance
      and result.chosen_step == step
      and result.dip.color == a.route.arrival(light).color
      and result.dip.color == b.route.arrival(light).color
  }

  // The program's own step is never refused, and a refusal always leaves a step that can be set.
  claim if fails NoScan.too_coarse(refused, widest) { refused == step and 1 <= widest < step }

  :paths(paths) = comparison else fail NoScan.not_met
  (some(a), some(b)) = (paths.a?.route, paths.b?.route) else fail NoScan.not_met
  if not leave_together(light, paths, a, b) { fail NoScan.not_together }
  if a.arrival(light).color != b.arrival(light).color { fail NoScan.two_colors }

  // From here on, B's light is in the same beams as A's.
  ways_out = outputs.find(light, a.legs[a.legs.size - 1].beam)
    else fail NoScan.no_detectors(light.layout.mounts[paths.meeting].name)
  some(:matchable(move)) = paths.verdict else fail NoScan.no_slide
  setup = Setup { source: paths.source, a, b, ways_out, move }
  scan = setup.scan(light, tolerance, step) else fail NoScan.too_narrow
  if scan.could_skip_dip() {
    fail NoScan.too_coarse(step, scan.dip.widest_step(scan.gain))
  }

  scan
}

// They enter a splitter by two faces, and share its ways out.
fn leave_together(light: Light, paths: Paths, a: Route, b: Route) -> Bool {
  light.layout.mounts[paths.meeting].part is :splitter(_)
    and a.arrival(light).heading != b.arrival(light).heading
    and paths.parting is none
}

// Two routes whose photons can interfere, the ways on to their detectors, and the move that matches
// them.
type Setup { source: Size, a: read Route, b: read Route, ways_out: (Output, Output), move: Move }

// It's none if the dip is too narrow for any step.
fn Setup.scan(self, light: Light, tolerance: Tolerance, step: ChosenStep) -> Scan? {
  claim if result is some(scan) {
    scan.sweep.is_around(
      @move.to.units,
      @move.slide_in(light.layout).travel.units,
      scan.gain,
      scan.dip,
      tolerance,
      step,
    )
  }

  (all, slide) = (light.layout.mounts, @move.slide_in(light.layout))
  dip = Dip { color: @a.arrival(light).color, bandwidth: @narrowest_bandwidth(light.layout) }
  gain = matching.gain_of(@a, @b, @move.slide) else panic("a slide that can match has a gain")
  Scan {
    detectors: (all[@ways_out.0.detector].name, all[@ways_out.1.detector].name),
    slide: all[@move.slide].name,
    dip,
    tolerance,
    chosen_step: step,
    gain,
    gap: @b.length() - @a.length() + gain * (@move.to - slide.position).units,
    sweep: try sweep.around(Slide { ..slide, position: @move.to }, gain, dip, tolerance, step),
  }
}

// Of the source's bandwidth, and those of the filters that its light passes on its way.
fn Setup.narrowest_bandwidth(self, layout: Layout) -> Bandwidth {
  var least = layout.mounts[@source].part.bandwidth() else panic("a source has a bandwidth")
  passed = (@a.legs + @b.legs).map(leg => leg.mount) + @ways_out.0.mounts + @ways_out.1.mounts
  for index in passed {
    if layout.mounts[index].part is :filter(filter) and filter.bandwidth < least {
      least = filter.bandwidth
    }
  }

  least
}

// The true match is as far from the center as the gap that's left there, and the tolerance.
fn Scan.could_skip_dip(self) -> Bool {
  @sweep.could_skip(@gain, @dip, @gap.abs() + @tolerance.units * 1000)
}

// How many nanometers longer B's path is than A's, with the slide at this position.
pub fn Scan.gap_at(self, position: Mm) -> Int { @gap + @gain * (position - @sweep.center).units }

// What a scan is for, said of the two routes and the slide at `index`. No position is past a stop,
// and each has its true gap. If the built paths' difference is off by at most the tolerance, one is
// within a quarter of the dip's width of the match. A scan that's cut short only promises that of a
// match between its ends.
pub spec fn Scan.finds_dip(self, layout: Layout, a: Route, b: Route, index: Size) -> Bool {
  some(:slide(slide)) = layout.mounts.get(index)?.part else return false
  (count, most) = (@sweep.before + 1 + @sweep.after, @tolerance.units * 1000)
  (every at in 0..count { 0 <= @sweep.micrometers_at(at) <= slide.travel.units })
    and (every position: Int {
      @gap + @gain * (position - @sweep.center.units)
        == matching.gap_at(a, b, index, slide, position)
    })
    and every error in -most..most + 1 {
      first = matching.gap_at(a, b, index, slide, @sweep.micrometers_at(0)) + error
      last = matching.gap_at(a, b, index, slide, @sweep.micrometers_at(count - 1)) + error
      if not @sweep.is_cut_short() or min(first, last) <= 0 <= max(first, last) {
        any at in 0..count {
          @dip.is_within_quarter(
            (matching.gap_at(a, b, index, slide, @sweep.micrometers_at(at)) + error).abs()
          )
        }
      }
    }
}
