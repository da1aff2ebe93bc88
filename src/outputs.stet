// Follows the light that leaves a splitter to the detectors that count it.
import ./light { Light }

// `mounts` are those that the light goes through on its way. All are indexes in the layout.
pub data Output { mounts: List<Size>, detector: Size }

// It's none if the light isn't detected, or meets a splitter first.
fn follow(light: Light, first: Size) -> Output? {
  var index = first, mounts = List<Size>()
  while light.end(index) is :reaches(mount, fate) {
    if fate is :detected { return Output { mounts, detector: mount } }
    if fate is not :goes_on or light.layout.mounts[mount].part is :splitter(_) { return none }
    mounts.push(mount)
    index = light.beams[index].next[0]
  }

  none
}

// Both ways out of the splitter that the beam `entering` goes into, in the order that their
// detectors were placed. It's none unless each has a detector of its own.
pub fn find(light: Light, entering: Size) -> (Output, Output)? {
  [through, reflected] = light.beams[entering].next else panic("a splitter has two ways out")
  (one, other) = (try follow(light, through), try follow(light, reflected))
  if one.detector == other.detector { return none }
  if one.detector < other.detector { (one, other) } else { (other, one) }
}
