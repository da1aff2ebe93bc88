// The positions that a slide is stepped through, to find a dip that may be off by the tolerance.
//
// A `rate` is the nanometers of path difference that one micrometer of the slide's travel makes.
import ./mounts { Bandwidth, Color, Mm, Slide }
import ./plan { Step, Tolerance }

part proofs/sweep

pub data Dip { color: Color, bandwidth: Bandwidth }

// Its width in nanometers of path, as a fraction, so that no rounding can change a step.
fn Dip.width(self) -> (Int, Int) {
  (440 * @color.nanometers * @color.nanometers, @bandwidth.units)
}

// Whether a path of this many nanometers is at most a quarter of the dip's width, which
// is 0.44 × wavelength² ÷ bandwidth.
pub spec fn Dip.is_within_quarter(self, path: Int) -> Bool {
  4 * path * @bandwidth.units * 100 <= 44 * @color.nanometers * @color.nanometers * 1000
}

// Whether a path of this many nanometers is at least the tolerance plus two of the dip's widths.
spec fn covers(path: Int, dip: Dip, tolerance: Tolerance) -> Bool {
  (path - tolerance.units * 1000) * dip.bandwidth.units * 100
    >= 2 * 44 * dip.color.nanometers * dip.color.nanometers * 1000
}

pub type Micrometers = Decimal(1)

pub fn Dip.width_in_travel(self, rate: Int) -> Micrometers {
  require rate >= 1

  (top, bottom) = @width()
  Micrometers.from_ratio(top, bottom * rate, :half_up) else panic("a dip is under 11 mm wide")
}

// Half of its width in the slide's travel, rounded down. With positions this many micrometers
// apart, whatever lies between two of them is within a quarter of the width of one.
pub fn Dip.widest_step(self, rate: Int) -> Int {
  require rate >= 1

  (top, bottom) = @width()
  top / (2 * bottom * rate)
}

// It takes `before` steps in front of `center` and `after` behind it, of the `wanted` on each side.
// `past_front` and `past_back` are how far past each stop the farthest wanted position lies, or 0.
pub data Sweep {
  center: Mm,
  step: Mm,
  wanted: Int,
  before: Int,
  after: Int,
  past_front: Mm,
  past_back: Mm,
}

pub fn Sweep.count(self) -> Int { @before + 1 + @after }

// They rise with the index, from 0 up to the count.
pub fn Sweep.position(self, index: Int) -> Mm {
  claim result.units == @micrometers_at(index)

  @center + @step * (index - @before)
}

pub spec fn Sweep.micrometers_at(self, index: Int) -> Int {
  @center.units + @step.units * (index - @before)
}

pub fn Sweep.is_cut_short(self) -> Bool { @past_front > 0 or @past_back > 0 }

// Whether a match that's up to `farthest` nanometers of path from the center could be more than a
// quarter of the dip's width from every position, wherever the stops are.
pub fn Sweep.could_skip(self, rate: Int, dip: Dip, farthest: Int) -> Bool {
  require rate >= 1

  (top, bottom) = dip.width()
  @step.units > dip.widest_step(rate) and 4 * farthest * bottom > top
}

// The step is the chosen one, or else a quarter of the dip's width, rounded down. The fewest are
// wanted that cover enough, and just those are left out that are past a stop.
pub spec fn Sweep.is_around(
  self,
  center: Int,
  travel: Int,
  rate: Int,
  dip: Dip,
  tolerance: Tolerance,
  chosen: Step,
) -> Bool {
  step = @step.units
  @center.units == center
    and step >= 1
    and dip.is_within_quarter(rate)
    and (if chosen == 0 {
      dip.is_within_quarter(step * rate) and not dip.is_within_quarter((step + 1) * rate)
    } else {
      step == chosen
    })
    and covers(@wanted * step * rate, dip, tolerance)
    and not covers((@wanted - 1) * step * rate, dip, tolerance)
    and keeps_all_that_fit(@before, @wanted, step, center, @past_front.units)
    and keeps_all_that_fit(@after, @wanted, step, travel - center, @past_back.units)
}

spec fn keeps_all_that_fit(kept: Int, wanted: Int, step: Int, room: Int, past: Int) -> Bool {
  0 <= kept <= wanted
    and kept * step <= room
    and if kept == wanted {
      past == 0
    } else {
      (kept + 1) * step > room and past == wanted * step - room and past > 0
    }
}

// The sweep around where the slide stands, or none if a quarter of the dip's width is under a
// micrometer of travel.
pub fn around(slide: Slide, rate: Int, dip: Dip, tolerance: Tolerance, chosen: Step) -> Sweep? {
  require rate >= 1
  claim (result is none) == not dip.is_within_quarter(rate)
  claim if result is some(sweep) {
    sweep.is_around(slide.position.units, slide.travel.units, rate, dip, tolerance, chosen)
  }

  (top, bottom) = dip.width()
  quarter = top / (4 * bottom * rate)
  if quarter == 0 { return none }

  step: Int = if chosen == 0 { quarter } else { chosen }
  wanted = (tolerance.units * 1000 * bottom + 2 * top).ceil_div(step * rate * bottom)
  (to_front, to_back) = (slide.position.units, slide.travel.units - slide.position.units)
  Sweep {
    center: slide.position,
    step: Mm.units(step),
    wanted,
    before: min(wanted, to_front / step),
    after: min(wanted, to_back / step),
    past_front: Mm.units(max(wanted * step - to_front, 0)),
    past_back: Mm.units(max(wanted * step - to_back, 0)),
  }
}
