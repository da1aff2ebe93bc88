// Why a scan that follows the advice finds the dip.
part of scan

pub proof fn finds_dip_as_compared(scan: Scan, plan: Plan, light: Light) {
  require light.layout == plan.layout, comparison.compare(plan, light) returns _
  claim if comparison.compare(plan, light) is :paths(paths)
      and (paths.a, paths.b, paths.verdict) is (some(a), some(b), some(:matchable(move)))
      and scan.follows_advice(light.layout, a.route, b.route, move) {
    scan.finds_dip(light.layout, a.route, b.route, move.slide)
  }

  :paths(paths) = comparison.compare(plan, light) else return
  (some(a), some(b), some(:matchable(move))) = (paths.a, paths.b, paths.verdict) else return
  if scan.follows_advice(light.layout, a.route, b.route, move) {
    advice_finds_dip(scan, light.layout, a.route, b.route, move)
  }
}

proof fn advice_finds_dip(scan: Scan, layout: Layout, a: Route, b: Route, move: Move) {
  require scan.follows_advice(layout, a, b, move), matching.closes_gap(layout, a, b, move)
  claim scan.finds_dip(layout, a, b, move.slide)

  :slide(slide) = layout.mounts[move.slide].part else return
  (center, travel, most) = (move.to.units, slide.travel.units, scan.tolerance.units * 1000)

  prove every error in -most..most + 1 {
    if not scan.sweep.is_cut_short() or scan.sweep.spans(scan.gain, scan.gap + error) {
      any at in 0..scan.sweep.before + 1 + scan.sweep.after {
        scan.dip.is_within_quarter(
          (matching.gap_at(a, b, move.slide, slide, scan.sweep.micrometers_at(at)) + error).abs()
        )
      }
    }
  } by {
    if not scan.sweep.is_cut_short() or scan.sweep.spans(scan.gain, scan.gap + error) {
      sweep.comes_near(
        scan.sweep,
        center,
        travel,
        scan.gain,
        scan.dip,
        scan.tolerance,
        scan.chosen_step,
        scan.gap.abs() + most,
        scan.gap + error,
      )
    }
  }
}
