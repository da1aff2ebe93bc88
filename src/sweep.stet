// The positions that a slide is stepped through, to find a dip that may be off by the tolerance.
import ./matching { Gain }
import ./mounts { Bandwidth, Color, Mm, Slide }
import ./plan { ChosenStep, Tolerance }

part proofs/sweep

pub data Dip { color: Color, bandwidth: Bandwidth }

// Its width in nanometers of path, as a fraction, so that no rounding can change a step.
fn Dip.width(self) -> (Int, Int) {
  (440 * @color.nanometers * @color.nanometers, @bandwidth.units)
}

// Whether a path of this many nanometers is at most a quarter of the dip's width, which
// is 0.44 × wavelength² ÷ bandwidth.
pub spec fn Dip.is_within_quarter(self, path: Int) -> Bool {
  4 * path * @bandwidth.units * 100 <= 44 * @color.nanometers * @color.nanometers * 1000
}

// Whether a path of this many nanometers is at least the tolerance plus two of the dip's widths.
spec fn covers(path: Int, dip: Dip, tolerance: Tolerance) -> Bool {
  (path - tolerance.units * 1000) * dip.bandwidth.units * 100
    >= 2 * 44 * dip.color.nanometers * dip.color.nanometers * 1000
}

pub type Micrometers = Decimal(1)

pub fn Dip.width_in_travel(self, gain: Gain) -> Micrometers {
  (top, bottom) = @width()
  Micrometers.from_ratio(top, bottom * gain.abs(), :half_up) else panic("a dip is under 11 mm wide")
}

// Half of its width in the slide's travel, rounded down. With positions this many micrometers
// apart, whatever lies between two of them is within a quarter of the width of one.
pub fn Dip.widest_step(self, gain: Gain) -> Int {
  (top, bottom) = @width()
  top / (2 * bottom * gain.abs())
}

// It takes `before` steps in front of `center` and `after` behind it, of the `wanted` on each side.
// `past_front` and `past_back` are how far past each stop the farthest wanted position lies, or 0.
pub data Sweep {
  center: Mm,
  step: Int,  // in whole micrometers, like the chosen step
  wanted: Int,
  before: Int,
  after: Int,
  past_front: Mm,
  past_back: Mm,
}

pub fn Sweep.count(self) -> Int { @before + 1 + @after }

// They rise with the index, from 0 up to the count.
pub fn Sweep.position(self, index: Int) -> Mm {
  claim result.units == @micrometers_at(index)

  @center + Mm.units(@step * (index - @before))
}

pub spec fn Sweep.micrometers_at(self, index: Int) -> Int {
  @center.units + @step * (index - @before)
}

pub fn Sweep.is_cut_short(self) -> Bool { @past_front > 0 or @past_back > 0 }

// Whether a match that's up to `farthest` nanometers of path from the center could be more than a
// quarter of the dip's width from every position, wherever the stops are.
pub fn Sweep.could_skip(self, gain: Gain, dip: Dip, farthest: Int) -> Bool {
  (top, bottom) = dip.width()
  @step > dip.widest_step(gain) and 4 * farthest * bottom > top
}

// The step is the chosen one, or else a quarter of the dip's width, rounded down. The fewest are
// wanted that cover enough, and just those are left out that are past a stop.
pub spec fn Sweep.is_around(
  self,
  center: Int,
  travel: Int,
  gain: Gain,
  dip: Dip,
  tolerance: Tolerance,
  chosen: ChosenStep,
) -> Bool {
  @center.units == center
    and @step >= 1
    and dip.is_within_quarter(gain.abs())
    and (if chosen == 0 {
      dip.is_within_quarter(@step * gain.abs())
        and not dip.is_within_quarter((@step + 1) * gain.abs())
    } else {
      @step == chosen
    })
    and covers(@wanted * @step * gain.abs(), dip, tolerance)
    and not covers((@wanted - 1) * @step * gain.abs(), dip, tolerance)
    and keeps_all_that_fit(@before, @wanted, @step, center, @past_front.units)
    and keeps_all_that_fit(@after, @wanted, @step, travel - center, @past_back.units)
}

spec fn keeps_all_that_fit(kept: Int, wanted: Int, step: Int, room: Int, past: Int) -> Bool {
  0 <= kept <= wanted
    and kept * step <= room
    and if kept == wanted {
      past == 0
    } else {
      (kept + 1) * step > room and past == wanted * step - room and past > 0
    }
}

// The sweep around where the slide stands, or none if a quarter of the dip's width is under a
// micrometer of travel.
pub fn around(
  slide: Slide,
  gain: Gain,
  dip: Dip,
  tolerance: Tolerance,
  chosen: ChosenStep,
) -> Sweep? {
  claim (result is none) == not dip.is_within_quarter(gain.abs())
  claim if result is some(sweep) {
    sweep.is_around(slide.position.units, slide.travel.units, gain, dip, tolerance, chosen)
  }

  (top, bottom) = dip.width()
  quarter = top / (4 * bottom * gain.abs())
  if quarter == 0 { return none }

  step: Int = if chosen == 0 { quarter } else { chosen }
  wanted = (tolerance.units * 1000 * bottom + 2 * top).ceil_div(step * gain.abs() * bottom)
  (to_front, to_back) = (slide.position.units, slide.travel.units - slide.position.units)
  Sweep {
    center: slide.position,
    step,
    wanted,
    before: min(wanted, to_front / step),
    after: min(wanted, to_back / step),
    past_front: Mm.units(max(wanted * step - to_front, 0)),
    past_back: Mm.units(max(wanted * step - to_back, 0)),
  }
}
