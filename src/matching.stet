// Whether a slide can make two routes the same length, and how far it has to travel.
import ./layout { Layout }
import ./lengths
import ./mounts { Mm, Position, Slide }
import ./routes { Route }

part proofs/matching

// `slide` is an index in the layout. `travel` is positive toward the slide's far stop.
pub data Move { slide: Size, to: Position, travel: Mm }

// The slide as it stands before the move, in the layout that was judged.
pub fn Move.slide_in(self, layout: Layout) -> Slide {
  :slide(slide) = layout.mounts[@slide].part else panic("a verdict names a slide")
  slide
}

// The slide would have to travel this far, which is `excess` past one of its stops.
pub data Shortfall { slide: Size, travel: Mm, excess: Mm }

pub type Verdict =
  | matchable(Move)
  | out_of_range(Shortfall)
  // No slide lengthens one route more than the other.
  | no_slide

// The nanometers that B's path gains on A's for each micrometer that a slide goes back.
pub type Gain = Int where it != 0

// It's none if both routes go through the slide at `index` equally often.
pub fn gain_of(a: Route, b: Route, index: Size) -> Gain? {
  Gain.of((b.passes(index) - a.passes(index)) * lengths.path_per_micrometer)
}

// A route's length in nanometers, if the slide at `index` stood at `micrometers`.
spec fn length_at(route: Route, index: Size, slide: Slide, micrometers: Int) -> Int {
  route.total() + route.passes(index) * 2 * (micrometers - slide.position.units) * 1000
}

pub spec fn gap_at(a: Route, b: Route, index: Size, slide: Slide, micrometers: Int) -> Int {
  length_at(b, index, slide, micrometers) - length_at(a, index, slide, micrometers)
}

// The slide changes the difference, and takes it through 0 between these two positions.
spec fn equal_between(a: Route, b: Route, index: Size, slide: Slide, from: Int, to: Int) -> Bool {
  (near, far) = (gap_at(a, b, index, slide, from), gap_at(a, b, index, slide, to))
  a.passes(index) != b.passes(index) and from <= to and min(near, far) <= 0 <= max(near, far)
}

// The mount is a slide that could match the routes, if its stops were `slack` micrometers further
// out.
spec fn can_match(layout: Layout, a: Route, b: Route, index: Size, slack: Int) -> Bool {
  :slide(slide) = layout.mounts[index].part else return false
  equal_between(a, b, index, slide, -slack, slide.travel.units + slack)
}

// After the move the slide is between its stops, and the routes differ by at most a micrometer for
// each time that one goes through it more than the other.
pub spec fn closes_gap(layout: Layout, a: Route, b: Route, move: Move) -> Bool {
  :slide(slide) = layout.mounts[move.slide].part else return false
  0 <= move.to <= slide.travel
    and slide.position + move.travel == move.to
    and gap_at(a, b, move.slide, slide, move.to.units).abs()
      <= 1000 * (b.passes(move.slide) - a.passes(move.slide)).abs()
}

// The routes would be equal within the last micrometer of that travel, and not before.
spec fn falls_short(layout: Layout, a: Route, b: Route, shortfall: Shortfall) -> Bool {
  Shortfall { slide: index, travel, excess } = shortfall
  :slide(slide) = layout.mounts[index].part else return false
  to = slide.position.units + travel.units
  excess > 0
    and if travel > 0 {
      to == slide.travel.units + excess.units and equal_between(a, b, index, slide, to - 1, to)
    } else {
      to == -excess.units and equal_between(a, b, index, slide, to, to + 1)
    }
}

spec fn is_sound(layout: Layout, a: Route, b: Route, verdict: Verdict) -> Bool {
  match verdict {
    :matchable(move) => move.slide < layout.mounts.size
      and can_match(layout, a, b, move.slide, 0)
      and closes_gap(layout, a, b, move)
    :out_of_range(shortfall) =>
      shortfall.slide < layout.mounts.size and falls_short(layout, a, b, shortfall)
    :no_slide => true
  }
}

// The mount at `index` is a slide that would do better than the verdict says, by a micrometer or
// more.
spec fn does_better(layout: Layout, a: Route, b: Route, index: Size, verdict: Verdict) -> Bool {
  :slide(slide) = layout.mounts[index].part else return false
  match verdict {
    :matchable(move) => {
      (at, reach) = (slide.position.units, move.travel.units.abs() - 1)
      can_match(layout, a, b, index, 0)
        and equal_between(a, b, index, slide, at - reach, at + reach)
    }
    :out_of_range(shortfall) => can_match(layout, a, b, index, shortfall.excess.units - 1)
    :no_slide => a.passes(index) != b.passes(index)
  }
}

// Of the slides that can match the routes, it takes the one with the shortest move. If none can, it
// takes the one that comes nearest.
pub fn judge(layout: Layout, a: Route, b: Route) -> Verdict {
  claim is_sound(layout, a, b, result)
  claim every index in 0..layout.mounts.size {
    if can_match(layout, a, b, index, 0) { result is :matchable(_) }
  }

  claim every index in 0..layout.mounts.size { not does_better(layout, a, b, index, result) }

  var best = Verdict.no_slide
  for index in 0..layout.mounts.size {
    invariant every earlier in 0..index { not does_better(layout, a, b, earlier, best) }

    verdict = judge_mount(layout, a, b, index)
    proof beats_worse_verdicts(layout, a, b, index, best, verdict)
    prove every earlier in 0..index {
      if verdict.rank() < best.rank() { not does_better(layout, a, b, earlier, verdict) }
    } by {
      beats_worse_verdicts(layout, a, b, earlier, verdict, best)
    }

    if verdict.rank() < best.rank() { best = verdict }
  }

  best
}

fn Verdict.rank(self) -> (Int, Mm) {
  match self {
    :matchable(move) => (0, move.travel.abs())
    :out_of_range(shortfall) => (1, shortfall.excess)
    :no_slide => (2, 0)
  }
}

fn judge_mount(layout: Layout, a: Route, b: Route, index: Size) -> Verdict {
  require index < layout.mounts.size
  claim (result is :matchable(_)) == can_match(layout, a, b, index, 0)
  claim is_sound(layout, a, b, result)
  claim not does_better(layout, a, b, index, result)

  :slide(slide) = layout.mounts[index].part else return :no_slide
  gain = gain_of(a, b, index) else return :no_slide

  // The routes are equal at `top / bottom` micrometers. That's kept as a fraction until it has been
  // compared with the stops, so that rounding can't bring it into range.
  gap = b.length() - a.length()
  bottom = gain.abs()
  top = slide.position.units * bottom + if gain > 0 { -gap } else { gap }
  if 0 <= top <= slide.travel.units * bottom {
    to = Mm.units((top + bottom / 2) / bottom)
    return :matchable(Move { slide: index, to, travel: to - slide.position })
  }

  beyond = Mm.units(if top < 0 { top.floor_div(bottom) } else { top.ceil_div(bottom) })
  excess = if top < 0 { -beyond } else { beyond - slide.travel }
  :out_of_range(Shortfall { slide: index, travel: beyond - slide.position, excess })
}
