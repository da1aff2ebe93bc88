// The arithmetic behind the choice of a slide, and behind following its advice.
part of matching

proof fn beats_worse_verdicts(
  layout: Layout,
  a: Route,
  b: Route,
  index: Size,
  better: Verdict,
  worse: Verdict,
) {
  require index < layout.mounts.size
  require is_sound(layout, a, b, better), is_sound(layout, a, b, worse)
  claim if better.rank() <= worse.rank() and does_better(layout, a, b, index, better) {
    does_better(layout, a, b, index, worse)
  }

  :slide(slide) = layout.mounts[index].part else return
  (at, travel) = (slide.position.units, slide.travel.units)
  match (better, worse) {
    (:matchable(short), :matchable(long)) => {
      (near, far) = (short.travel.units.abs() - 1, long.travel.units.abs() - 1)
      stays_equal_between(a, b, index, slide, at - near, at + near, far - near)
    }
    (:matchable(_), :out_of_range(long)) =>
      stays_equal_between(a, b, index, slide, 0, travel, long.excess.units - 1)
    (:out_of_range(short), :out_of_range(long)) => {
      (near, far) = (short.excess.units - 1, long.excess.units - 1)
      stays_equal_between(a, b, index, slide, -near, travel + near, far - near)
    }
    else => {}
  }
}

proof fn stays_equal_between(
  a: Route,
  b: Route,
  index: Size,
  slide: Slide,
  from: Int,
  to: Int,
  slack: Int,
) {
  claim if slack >= 0 and equal_between(a, b, index, slide, from, to) {
    equal_between(a, b, index, slide, from - slack, to + slack)
  }
}

pub proof fn gap_is_closed(layout: Layout, a: Route, b: Route, move: Move) {
  require move.slide < layout.mounts.size, closes_gap(layout, a, b, move)
  claim (
    (b.total() + b.passes(move.slide) * 2 * move.travel.units * 1000)
      - (a.total() + a.passes(move.slide) * 2 * move.travel.units * 1000)
  ).abs() <= 1000 * (b.passes(move.slide) - a.passes(move.slide)).abs()
}
