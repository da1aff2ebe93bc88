// The positions that a slide is stepped through, to find a dip that may be off by the tolerance.
//
// A `rate` is the nanometers of path difference that one micrometer of the slide's travel makes.
import ./mounts { Bandwidth, Color, Mm, Slide }
import ./plan { Tolerance }

pub data Dip { color: Color, bandwidth: Bandwidth }

// Its width in nanometers of path, as a fraction, so that no rounding can change a step.
fn Dip.width(self) -> (Int, Int) {
  (440 * @color.nanometers * @color.nanometers, @bandwidth.units)
}

pub type Micrometers = Decimal(1)

pub fn Dip.width_in_travel(self, rate: Int) -> Micrometers {
  require rate >= 1

  (top, bottom) = @width()
  Micrometers.from_ratio(top, bottom * rate, :half_up) else panic("a dip is under 11 mm wide")
}

// It takes `before` steps in front of `center` and `after` behind it, of the `wanted` on each side.
// `past_front` and `past_back` are how far past each stop the farthest wanted position lies, or 0.
pub data Sweep {
  center: Mm,
  step: Mm,
  wanted: Int,
  before: Int,
  after: Int,
  past_front: Mm,
  past_back: Mm,
}

pub fn Sweep.count(self) -> Int { @before + 1 + @after }

// They rise with the index, from 0 up to the count.
pub fn Sweep.position(self, index: Int) -> Mm { @center + @step * (index - @before) }

pub fn Sweep.is_cut_short(self) -> Bool { @past_front > 0 or @past_back > 0 }

// The sweep around where the slide stands, or none if its step would be 0.
pub fn around(slide: Slide, rate: Int, dip: Dip, tolerance: Tolerance) -> Sweep? {
  require rate >= 1

  (top, bottom) = dip.width()
  step = top / (4 * bottom * rate)
  if step == 0 { return none }

  wanted = (tolerance.units * 1000 * bottom + 2 * top).ceil_div(step * rate * bottom)
  (to_front, to_back) = (slide.position.units, slide.travel.units - slide.position.units)
  Sweep {
    center: slide.position,
    step: Mm.units(step),
    wanted,
    before: min(wanted, to_front / step),
    after: min(wanted, to_back / step),
    past_front: Mm.units(max(wanted * step - to_front, 0)),
    past_back: Mm.units(max(wanted * step - to_back, 0)),
  }
}
