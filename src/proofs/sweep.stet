// Why a sweep comes near a match that's within the tolerance.
part of sweep

// The center may miss the match by the tolerance, and by the micrometer that it's rounded to.
pub proof fn comes_near(
  sweep: Sweep,
  center: Int,
  travel: Int,
  gain: Int,
  dip: Dip,
  tolerance: Tolerance,
  chosen: Step,
  miss: Int,
) {
  require gain != 0,
    sweep.is_around(center, travel, gain.abs(), dip, tolerance, chosen),
    not sweep.is_cut_short()
  require miss.abs() <= tolerance.units * 1000 + gain.abs()
  claim any index in 0..sweep.before + 1 + sweep.after {
    dip.is_within_quarter((miss + gain * (sweep.micrometers_at(index) - center)).abs())
  }

  stride = sweep.step.units * gain.abs()
  prove miss.abs() <= sweep.wanted * stride
  steps = miss.abs() / stride
  prove steps <= sweep.wanted
  index = sweep.before + if (miss > 0) == (gain > 0) { -steps } else { steps }
  prove (miss + gain * (sweep.micrometers_at(index) - center)).abs() == miss.abs() - steps * stride
}
