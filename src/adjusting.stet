// Changes to the name and the settings of a mount, and to the settings of the plan. Each returns
// the new value, or fails with why not.
import ./mounts {
  Bandwidth, Color, Filter, Glass, Mm, Mount, Name, Nm, Slide, Source, Thickness, Travel,
}
import ./plan { ChosenStep, Plan, Tolerance }

pub data Rejected { reason: Text }

// Whose setting a field is: the selected mount's, or the whole plan's.
pub type Owner = mount | plan

// What can be typed in.
pub table Field | owner: Owner | title: Str {
  label         | :mount       | "Name"
  thickness     | :mount       | "Thickness in mm"
  position      | :mount       | "Position in mm"
  travel        | :mount       | "Travel in mm"
  bandwidth     | :mount       | "Bandwidth in nm"
  tolerance     | :plan        | "Tolerance in mm"
  step          | :plan        | "Step in µm (0 for automatic)"
}

// The field's present value, or none if it's a mount's, and no mount that has it is selected.
pub fn value_of(plan: Plan, selected: Mount?, field: Field) -> Text? {
  match (field, selected?.part) {
    (:label, _) => "{try selected?.name}"
    (:thickness, some(:splitter(glass) | :glass(glass))) => mounts.short(glass.thickness)
    (:thickness, some(:filter(filter))) => mounts.short(filter.thickness)
    (:position, some(:slide(slide))) => mounts.short(slide.position)
    (:travel, some(:slide(slide))) => mounts.short(slide.travel)
    (:bandwidth, some(part)) => mounts.short(try part.bandwidth())
    (:tolerance, _) => mounts.short(plan.tolerance)
    (:step, _) => "{plan.chosen_step}"
    else => none
  }
}

pub fn mount_with_value(mount: Mount, field: Field, typed: Str) -> Mount {
  part: mounts.Part = match (field, mount.part) {
    (:label, _) => return Mount { ..mount, name: read_name(typed) }
    (:thickness, :splitter(_)) => :splitter(Glass { thickness: read_thickness(typed) })
    (:thickness, :glass(_)) => :glass(Glass { thickness: read_thickness(typed) })
    (:thickness, :filter(filter)) => :filter(Filter { ..filter, thickness: read_thickness(typed) })
    (:position, :slide(slide)) => :slide(with_position(slide, read_number<Mm>(typed)))
    (:travel, :slide(slide)) => :slide(with_travel(slide, read_number<Mm>(typed)))
    (:bandwidth, :source(source)) => :source(Source { ..source, bandwidth: read_bandwidth(typed) })
    (:bandwidth, :filter(filter)) => :filter(Filter { ..filter, bandwidth: read_bandwidth(typed) })
    else => panic("a mount is only asked for a field that it has")
  }

  Mount { ..mount, part }
}

pub fn plan_with_value(plan: Plan, field: Field, typed: Str) -> Plan {
  var changed = copy plan
  match field {
    :tolerance => changed.tolerance = read_tolerance(typed)
    :step => changed.chosen_step = read_step(typed)
    else => panic("the plan is only asked for a field that it has")
  }

  changed
}

fn read_name(typed: Str) -> Name {
  Name.of(typed.trim())
    else fail Rejected { reason: "Use a letter, then up to 11 letters, digits, - or _." }
}

// An Austrian writes 12,7.
fn read_number<D: Decimal>(typed: Str) -> D {
  D.read(typed.trim().replace(",", "."))
    else fail Rejected { reason: "Type a number with up to 3 decimals." }
}

fn read_thickness(typed: Str) -> Thickness {
  Thickness.of(read_number<Mm>(typed))
    else fail Rejected { reason: "Glass is more than 0 and at most 25 mm thick." }
}

fn read_bandwidth(typed: Str) -> Bandwidth {
  Bandwidth.of(read_number<Nm>(typed)) else fail Rejected { reason: "A bandwidth is 0.1 to 50 nm." }
}

fn read_tolerance(typed: Str) -> Tolerance {
  Tolerance.of(read_number<Mm>(typed)) else fail Rejected { reason: "A tolerance is 0 to 100 mm." }
}

fn read_step(typed: Str) -> ChosenStep {
  rejected = Rejected { reason: "A step is a whole number from 0 to 1000 µm." }
  ChosenStep.of(typed.trim().to_int() else fail rejected) else fail rejected
}

fn with_travel(slide: Slide, length: Mm) -> Slide {
  travel = Travel.of(length)
    else fail Rejected { reason: "A slide travels more than 0 and at most 600 mm." }
  if travel < slide.position {
    fail Rejected {
      reason: "It stands at {mounts.short(slide.position)} mm. Move it forward first.",
    }
  }

  Slide { ..slide, travel }
}

fn with_position(slide: Slide, position: Mm) -> Slide {
  if not (0 <= position <= slide.travel) {
    fail Rejected { reason: "Its stops are at 0 and {mounts.short(slide.travel)} mm." }
  }

  Slide { ..slide, position }
}

// Moves a slide by this much, or up to its stop.
pub fn nudged(mount: Mount, distance: Mm) -> Mount {
  :slide(slide) = mount.part else fail Rejected { reason: "{mount.name} isn't a slide." }
  Mount {
    ..mount,
    part: :slide(with_position(slide, (slide.position + distance).clamp(0, slide.travel))),
  }
}

// Gives the next color to a filter, or to one of a source's photons.
pub fn recolored(mount: Mount, is_photon_b: Bool) -> Mount {
  part: mounts.Part = match mount.part {
    :source(source) if is_photon_b => :source(Source { ..source, b: next_color(source.b) })
    :source(source) => :source(Source { ..source, a: next_color(source.a) })
    :filter(filter) => :filter(Filter { ..filter, passes: next_color(filter.passes) })
    else => fail Rejected { reason: "{mount.name} has no color." }
  }

  Mount { ..mount, part }
}

fn next_color(color: Color) -> Color { Color.all[(Int(color) + 1) % Color.all.size] }
