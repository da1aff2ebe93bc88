// Changes to one mount's name and settings, and the numbers that are typed for them or for the
// plan. Each returns the new value, or fails with why not.
import ./mounts {
  Bandwidth, Color, Filter, Glass, Mm, Mount, Name, Nm, Slide, Source, Thickness, Travel,
}
import ./plan { ChosenStep, Tolerance }

pub data Rejected { reason: Text }

// What can be typed in.
pub table Field | title: Str {
  label         | "Name"
  thickness     | "Thickness in mm"
  position      | "Position in mm"
  travel        | "Travel in mm"
  bandwidth     | "Bandwidth in nm"
}

// The field's present value, or none if this kind of mount doesn't have it.
pub fn value_of(mount: Mount, field: Field) -> Text? {
  match (field, mount.part) {
    (:label, _) => "{mount.name}"
    (:thickness, :splitter(glass) | :glass(glass)) => mounts.short(glass.thickness)
    (:thickness, :filter(filter)) => mounts.short(filter.thickness)
    (:position, :slide(slide)) => mounts.short(slide.position)
    (:travel, :slide(slide)) => mounts.short(slide.travel)
    (:bandwidth, part) => mounts.short(try part.bandwidth())
    else => none
  }
}

pub fn with_value(mount: Mount, field: Field, typed: Str) -> Mount {
  require value_of(mount, field) is not none

  if field is :label {
    name = Name.of(typed.trim())
      else fail Rejected { reason: "Use a letter, then up to 11 letters, digits, - or _." }
    return Mount { ..mount, name }
  }

  part: mounts.Part = match mount.part {
    :source(source) => :source(Source { ..source, bandwidth: read_bandwidth(typed) })
    :splitter(_) => :splitter(Glass { thickness: read_thickness(typed) })
    :glass(_) => :glass(Glass { thickness: read_thickness(typed) })
    :filter(filter) if field is :bandwidth =>
      :filter(Filter { ..filter, bandwidth: read_bandwidth(typed) })
    :filter(filter) => :filter(Filter { ..filter, thickness: read_thickness(typed) })
    :slide(slide) if field is :travel => :slide(with_travel(slide, read_number<Mm>(typed)))
    :slide(slide) => :slide(with_position(slide, read_number<Mm>(typed)))
    :mirror | :detector | :block => panic("these have no numbers to set")
  }

  Mount { ..mount, part }
}

// An Austrian writes 12,7.
fn read_number<D: Decimal>(typed: Str) -> D {
  D.read(typed.trim().replace(",", "."))
    else fail Rejected { reason: "Type a number with up to 3 decimals." }
}

fn read_thickness(typed: Str) -> Thickness {
  Thickness.of(read_number<Mm>(typed))
    else fail Rejected { reason: "Glass is more than 0 and at most 25 mm thick." }
}

fn read_bandwidth(typed: Str) -> Bandwidth {
  Bandwidth.of(read_number<Nm>(typed)) else fail Rejected { reason: "A bandwidth is 0.1 to 50 nm." }
}

pub fn read_tolerance(typed: Str) -> Tolerance {
  Tolerance.of(read_number<Mm>(typed)) else fail Rejected { reason: "A tolerance is 0 to 100 mm." }
}

pub fn read_step(typed: Str) -> ChosenStep {
  rejected = Rejected { reason: "A step is a whole number from 0 to 1000 µm." }
  ChosenStep.of(typed.trim().to_int() else fail rejected) else fail rejected
}

fn with_travel(slide: Slide, length: Mm) -> Slide {
  travel = Travel.of(length)
    else fail Rejected { reason: "A slide travels more than 0 and at most 600 mm." }
  if travel < slide.position {
    fail Rejected {
      reason: "It stands at {mounts.short(slide.position)} mm. Move it forward first.",
    }
  }

  Slide { ..slide, travel }
}

fn with_position(slide: Slide, position: Mm) -> Slide {
  if not (0 <= position <= slide.travel) {
    fail Rejected { reason: "Its stops are at 0 and {mounts.short(slide.travel)} mm." }
  }

  Slide { ..slide, position }
}

// Moves a slide by this much, or up to its stop.
pub fn nudged(mount: Mount, distance: Mm) -> Mount {
  :slide(slide) = mount.part else fail Rejected { reason: "{mount.name} isn't a slide." }
  Mount {
    ..mount,
    part: :slide(with_position(slide, (slide.position + distance).clamp(0, slide.travel))),
  }
}

// Gives the next color to a filter, or to one of a source's photons.
pub fn recolored(mount: Mount, is_photon_b: Bool) -> Mount {
  part: mounts.Part = match mount.part {
    :source(source) if is_photon_b => :source(Source { ..source, b: next_color(source.b) })
    :source(source) => :source(Source { ..source, a: next_color(source.a) })
    :filter(filter) => :filter(Filter { ..filter, passes: next_color(filter.passes) })
    else => fail Rejected { reason: "{mount.name} has no color." }
  }

  Mount { ..mount, part }
}

fn next_color(color: Color) -> Color { Color.all[(Int(color) + 1) % Color.all.size] }
