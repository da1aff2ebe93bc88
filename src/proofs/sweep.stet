// Why a sweep comes near a match that's within the tolerance.
part of sweep

// The gap goes through 0 between the first position and the last, if it's `miss` at the center.
pub spec fn Sweep.spans(self, gain: Gain, miss: Int) -> Bool {
  (first, last) = (miss - gain * @step * @before, miss + gain * @step * @after)
  min(first, last) <= 0 <= max(first, last)
}

// The center may miss the match by the tolerance, and by the micrometer that it's rounded to.
pub proof fn comes_near(
  sweep: Sweep,
  center: Int,
  travel: Int,
  gain: Gain,
  dip: Dip,
  tolerance: Tolerance,
  chosen: ChosenStep,
  farthest: Int,
  miss: Int,
) {
  require sweep.is_around(center, travel, gain, dip, tolerance, chosen),
    not sweep.is_cut_short() or sweep.spans(gain, miss),
    not sweep.could_skip(gain, dip, farthest)
  require miss.abs() <= farthest <= tolerance.units * 1000 + gain.abs()
  claim any index in 0..sweep.before + 1 + sweep.after {
    dip.is_within_quarter((miss + gain * (sweep.micrometers_at(index) - center)).abs())
  }

  if dip.is_within_quarter(miss.abs()) {
    prove sweep.micrometers_at(sweep.before) == center
    return
  }

  // The nearest position is at most half a stride away, and a stride is at most half the width.
  stride = sweep.step * gain.abs()
  (top, bottom) = dip.width()
  prove 2 * stride * bottom <= top
  is_in_front = (miss > 0) == (gain > 0)
  kept = if is_in_front { sweep.before } else { sweep.after }
  if sweep.is_cut_short() {
    prove miss.abs() <= kept * stride
  } else {
    prove miss.abs() <= sweep.wanted * stride
    prove kept == sweep.wanted
  }

  steps = miss.abs() / stride + if 2 * (miss.abs() % stride) > stride { 1 } else { 0 }

  // So the nearest position is one that no stop has cut off.
  prove steps <= kept
  left = (miss.abs() - steps * stride).abs()
  prove 2 * left <= stride
  index = sweep.before + if is_in_front { -steps } else { steps }
  prove (miss + gain * (sweep.micrometers_at(index) - center)).abs() == left
}
