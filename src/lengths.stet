// Lengths of path, in whole nanometers. A delay in glass counts as the length of air that would
// take the light as long.
import ./grid { Heading }
import ./mounts { Color, Mm, Part }

const pitch = grid.pitch_mm * 1_000_000
const diagonal_pitch = 35_355_339

pub fn between_holes(heading: Heading, steps: Size) -> Int {
  steps * if heading.is_diagonal() { diagonal_pitch } else { pitch }
}

// The group index of N-BK7, less 1, in millionths. A photon's arrival follows the group index,
// which is a few percent above the one that bends light.
table excess_index(color: Color) -> Int {
  :violet   => 582_007
  :green    => 548_936
  :red      => 536_742
  :infrared => 526_265
  :telecom  => 520_072
}

// How much longer the light takes through a part's glass than through the same thickness of air.
// Both ways out of a splitter cube have the same glass.
pub fn glass_delay(part: Part, color: Color) -> Int {
  // No glass is left out. In N-BK7, each micrometer delays any of the colors by 500 to 600 nm.
  claim match part {
    :splitter(glass) | :glass(glass) => is_delay_of(result, glass.thickness)
    :filter(filter) => is_delay_of(result, filter.thickness)
    :source(_) | :mirror | :slide(_) | :detector | :block => result == 0
  }

  thickness = match part {
    :splitter(glass) | :glass(glass) => glass.thickness
    :filter(filter) => filter.thickness
    :source(_) | :mirror | :slide(_) | :detector | :block => return 0
  }

  (thickness.units * excess_index(color) + 500) / 1000
}

spec fn is_delay_of(delay: Int, thickness: Mm) -> Bool {
  500 * thickness.units <= delay <= 600 * thickness.units
}

// The path that a micrometer of a slide's travel adds. The light goes out to its mirrors and back.
pub const path_per_micrometer = 2000

// The air between the hole where light enters a part and the one where it leaves.
pub fn air_inside(part: Part) -> Int {
  if part is :slide(slide) { pitch + slide.position.units * path_per_micrometer } else { 0 }
}

// To the nearest micrometer.
pub fn in_mm(length: Int) -> Mm { Mm.units(length.sign() * ((length.abs() + 500) / 1000)) }

pub fn in_picoseconds(length: Int) -> F64 { F64(length) / 299_792.458 }
