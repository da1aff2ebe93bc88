// The steps in showing what moving a slide does to a route.
part of routes

proof fn slides_change_no_stretch(one: Light, other: Light, meeting: Size) {
  require one.layout.is_like(other.layout),
    one.beams == other.beams,
    meeting < one.layout.mounts.size
  require stretches_of(one, meeting) returns _, stretches_of(other, meeting) returns _
  claim stretches_of(one, meeting) == stretches_of(other, meeting)

  optics.slides_turn_no_ray(one.layout.mounts[meeting], other.layout.mounts[meeting])

  prove every index in 0..one.beams.size {
    length_at_rest(one, index, meeting) == length_at_rest(other, index, meeting)
  }
}

spec fn is_longer_leg(before: Leg, after: Leg, index: Size, micrometers: Int) -> Bool {
  after.mount == before.mount
    and after.glass == before.glass
    and after.air == before.air + if before.mount == index { 2000 * micrometers } else { 0 }
}

proof fn legs_add_up(before: [Leg], after: [Leg], index: Size, micrometers: Int) {
  require before.size == after.size
  require every i, leg in before { is_longer_leg(leg, after[i], index, micrometers) }
  claim after.count(leg => leg.mount == index) == before.count(leg => leg.mount == index)
  claim after.sum(leg => leg.air + leg.glass)
    == before.sum(leg => leg.air + leg.glass)
      + before.count(leg => leg.mount == index) * 2000 * micrometers

  if before.size > 0 {
    legs_add_up(before[..before.size - 1], after[..after.size - 1], index, micrometers)
  }
}
